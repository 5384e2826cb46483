/* On a phone a row's cells share a line, which would squeeze the village until its name split. */
.hold-ups :global(td:nth-child(2)) { min-width: 6rem; overflow-wrap: normal; }
