.salt { --ink: light-dark(#d5e0f5, #2a3a60); }
.clearing { --ink: light-dark(#3556c9, #8ea6ff); }
.driving { --ink: light-dark(#aab1bf, #565d6c); }
.reloading { --ink: var(--beacon); }

svg { display: block; width: 100%; height: 3.75rem; margin-top: 0.25rem; }
path { fill: var(--ink); }
.now { stroke: var(--foreground); stroke-width: 2; vector-effect: non-scaling-stroke; }

.key { display: flex; flex-wrap: wrap; gap: 0.25rem 1.25rem; margin: 0; padding: 0; }
.key li { display: flex; align-items: center; gap: 0.4rem; margin: 0; }
.key li::before { content: ""; width: 0.8rem; height: 0.8rem; border-radius: 3px; background: var(--ink); }

.hours { position: relative; height: 1.2rem; overflow: hidden; }
.hours span { position: absolute; padding-left: 0.25rem; border-left: 1px solid; }
