.method {
  display: grid;
  grid-template-columns: repeat(auto-fit, minmax(min(100%, max(19rem, 40%)), 1fr));
  gap: 1.25rem 2.5rem;
  margin: 0;
}

dt { color: var(--foreground); font-weight: 650; }
dd { margin: 0.25rem 0 0; }
