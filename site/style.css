@import "stet/look";

@palette { color: #3556c9; gray: cool }

:root {
  --font-heading: "Iowan Old Style", Charter, Georgia, serif;
  --card: light-dark(#fff, #111829);
  --background: light-dark(#fff, #111829);
  --night: #0f1a33;
  --dusk: #172546;
  --mist: #b9c6e2;
  --beacon: #ffb020;
  --hospital: #3ddc91;
  --snowed-in: #3a4a70;
  --unreachable: #a9b6d3;
  --drive: #58b4ff;
  --barrier: #dc2f36;
}

/* The bands of time go from light to dark, so they keep their order for color-blind readers. */
[data-band="0"] { --shade: #fffbd1; }
[data-band="1"] { --shade: #ffd45c; }
[data-band="2"] { --shade: #ff9a45; }
[data-band="3"] { --shade: #f45f68; }
[data-band="4"] { --shade: #c843b4; }
[data-band="5"] { --shade: #7455ee; }

[data-swing="much_sooner"] { --shade: #6ff2ff; }
[data-swing="sooner"] { --shade: #2a9db0; }
[data-swing="similar"] { --shade: #77809a; }
[data-swing="later"] { --shade: #bd6a3c; }
[data-swing="much_later"] { --shade: #ff9a45; }

[data-factor="traffic"] { --factor: light-dark(#3556c9, #8ea6ff); }
[data-factor="buses"] { --factor: light-dark(#a86a00, #f2b633); }
[data-factor="homes"] { --factor: light-dark(#b5338a, #f08ccf); }
[data-factor="hills"] { --factor: light-dark(#2f7d45, #6fcf8b); }

html, body { background: light-dark(#edf2fa, #080d1a); }
main { max-width: 92rem; margin-inline: auto; padding: 1rem 1.5rem 3rem; }

/* The map's ground, its legend and the charts' bars are backgrounds, which printing would leave out. */
main { -webkit-print-color-adjust: exact; print-color-adjust: exact; }

.masthead { display: flex; flex-wrap: wrap; align-items: baseline; gap: 0.25rem 1.25rem; margin-bottom: 1rem; }
.masthead h1 { margin: 0; font-size: 1.9rem; }
.masthead p { margin: 0; color: var(--muted-foreground); }

.layout {
  display: grid;
  grid-template: "controls map side" auto "controls reports reports" 1fr / 16.5rem minmax(0, 1fr) 19.5rem;
  align-items: start;
  gap: 1rem;
}

.controls { grid-area: controls; display: grid; gap: 1rem; }
.reports { grid-area: reports; }
.map { grid-area: map; }
.aside { grid-area: side; display: grid; grid-template: auto 1fr / minmax(0, 1fr); gap: 0.5rem; align-self: stretch; }

/* The sliders stay in reach of the reports, where the window is tall enough to hold them. */
@media (min-width: 46.01rem) and (min-height: 41rem) {
  .controls { position: sticky; top: 1rem; }
}

@media (max-width: 72rem) {
  .layout { grid-template: "controls map" "controls side" "controls reports" 1fr / 16rem minmax(0, 1fr); }
}

@media (max-width: 46rem) {
  main { padding-inline: 0.75rem; }
  .layout { grid-template: "map" "controls" "side" "reports" / minmax(0, 1fr); }
  .layout:has(.inspector) { grid-template-areas: "map" "side" "controls" "reports"; }
}

.panel {
  display: grid;
  grid-template-columns: minmax(0, 1fr);
  align-content: start;
  gap: 0.7rem;
  padding: 1rem;
  border: 1px solid var(--border);
  border-radius: 14px;
  background: var(--card);
}

.panel :is(h2, h3, p) { margin: 0; }
.panel h2 { font-size: 1.25rem; }
.note { color: var(--muted-foreground); font-size: 0.8rem; }

/* These quote a policy's name, which may be one long word. */
p.note, .toast { overflow-wrap: anywhere; }

/* A road's tooltip lies over other roads, which still have to take their clicks. */
.floating-panel:has([role="tooltip"]) { pointer-events: none; }

/* Orange always means a longer wait, and teal a shorter one. */
.longer { --tone: light-dark(#c2470a, #ff9a5c); }
.shorter { --tone: light-dark(#0a7785, #4fd1de); }
.change { color: var(--tone, var(--muted-foreground)); font-size: 0.8rem; font-weight: 600; white-space: nowrap; }
