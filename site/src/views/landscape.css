.contour { fill: #b8ccff06; stroke: #b8ccff17; }
.field { fill: #b8ccff0e; }
.river { fill: none; stroke: #18375f; stroke-width: 11; }
.lake { fill: #18375f; }
.pines { fill: #1d3a4c; }
.roofs { stroke: #6679a3; stroke-width: 3.6; stroke-linecap: square; }

.names { pointer-events: none; user-select: none; }

text {
  fill: var(--mist);
  font-size: 15px;
  text-anchor: middle;
}

.village { fill: #f2f6ff; font: italic 600 24px var(--font-heading); }

.landmark { color: #fff; font-size: 18px; }
.landmark rect { fill: #2b3c66; stroke: #dfe8fb; stroke-width: 1.5; }
.hospital rect { fill: #13834e; }
