path { fill: none; stroke-linecap: round; }

.road { stroke: var(--shade); stroke-width: 5.5; transition: stroke 0.25s; }
.road.highway { stroke-width: 8; }
.hospital-access { stroke: var(--hospital); stroke-width: 18; }
.hospital-gap { stroke: var(--night); stroke-width: 13; }
.snowed-in .road { stroke: var(--snowed-in); }
.no-way-out .road { stroke: var(--barrier); stroke-width: 8; }
.stripes { stroke: #fff; stroke-width: 8; stroke-linecap: butt; stroke-dasharray: 6 7; }
.unreachable .road { stroke: var(--unreachable); stroke-width: 4; stroke-dasharray: 0.1 9; }

/* A road is thin, so a wider line takes its clicks. */
.stretch { cursor: pointer; }
.target { stroke: transparent; stroke-width: 24; }
.stretch:hover .target { stroke: #fff3; }

/* This goes outside the mark for hospital access, since a drive usually ends along that. */
.drive { stroke: var(--drive); stroke-width: 30; }
.drive-gap { stroke: var(--night); stroke-width: 21; }

.halo { stroke: #fff; stroke-width: 22; }
.halo.inner { stroke: var(--night); stroke-width: 17; }

.junction, .closed-sign, .rushed { pointer-events: none; }
.junction { fill: var(--night); }
.closed-sign circle { fill: #dc2f36; stroke: #fff; stroke-width: 1.5; }
.closed-sign rect { fill: #fff; }
.rush-sign { fill: #fff; stroke: var(--night); stroke-width: 1.5; }
.bolt { fill: var(--night); }
