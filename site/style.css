@import "stet/look";

@palette { color: #3556c9; gray: cool }

:root {
  --font-heading: "Iowan Old Style", Charter, Georgia, serif;
  --night: #0f1a33;
  --hospital: #17a9c4;
  --unreachable: #a9b6d3;
}

/* The bands of time go from light to dark, so they keep their order for color-blind readers. */
[data-band="0"] { --shade: #fffbd1; }
[data-band="1"] { --shade: #ffd45c; }
[data-band="2"] { --shade: #ff9a45; }
[data-band="3"] { --shade: #f45f68; }
[data-band="4"] { --shade: #c843b4; }
[data-band="5"] { --shade: #7455ee; }

main { max-width: 100rem; margin-inline: auto; padding: 1rem 1.5rem 3rem; }

.masthead { display: flex; flex-wrap: wrap; align-items: baseline; gap: 0.25rem 1.25rem; margin-bottom: 1rem; }
.masthead h1 { margin: 0; font-size: 1.9rem; }
.masthead p { margin: 0; color: var(--muted-foreground); }
