div.wait-until { padding-block: 0.7rem; scroll-margin: 0.5rem; }
fieldset { display: flex; flex-flow: row wrap; gap: 0.2rem 1.25rem; margin: 0; padding: 0; border: 0; }
legend { margin-bottom: 0.25rem; padding: 0; font-weight: 650; }
