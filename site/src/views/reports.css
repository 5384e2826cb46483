.report { display: grid; grid-template-columns: minmax(0, 1fr); gap: 0.7rem; margin: 0; padding: 0; }

/* Left to scroll, the row would give no sign that there are more reports. */
.reports :global([role="tablist"]) { flex-wrap: wrap; row-gap: 0; }
