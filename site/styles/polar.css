/* The polar tables */

.matrix :is(td, th) { height: auto; padding: 1.5px; border: 0; text-align: center; }
.matrix th { padding-block: 4px; }
.matrix td:has(.angle) { vertical-align: top; }
.matrix td:first-child { width: 3.4rem; font-weight: 600; color: var(--muted-foreground); }

.cell {
  display: grid;
  justify-items: center;
  gap: 0;
  width: 100%;
  min-width: 3.4rem;
  padding: 4px 2px;
  border-radius: 6px;
  line-height: 1.2;
  cursor: pointer;
}

.cell b { font-size: 1rem; font-weight: 620; }
.cell small { font-size: 0.72rem; color: var(--muted-foreground); }
.cell .angle { font-weight: 650; }
.cell.measured :is(.angle, .made-good) { color: var(--foreground); }
.cell:hover { box-shadow: inset 0 0 0 1.5px var(--ring); }
.cell[aria-pressed="true"] { box-shadow: inset 0 0 0 2px var(--foreground); }
.cell.measured, .swatch.measured { background: color-mix(in srgb, #1aa3cc var(--tint, 30%), transparent); }
.cell.old, .swatch.old { background: var(--hatch); }
.cell.old :is(b, small) { color: var(--old); font-style: italic; }
.cell.blank, .swatch.blank { background: none; color: var(--muted-foreground); }
.swatch.old { border: 1px solid var(--old); }
.swatch.blank { border: 1px dashed var(--input); }

.moves { flex-basis: 100%; }
.moves:empty { position: absolute; }

.own-angles { display: grid; grid-template-columns: repeat(auto-fill, minmax(3rem, 1fr)); gap: 6px; }
.own-angles label { gap: 2px; font-size: 0.85rem; font-weight: 400; text-align: center; }
.own-angles input { width: 100%; min-width: 0; padding-inline: 2px; text-align: center; }
.own-angles > small { grid-column: 1 / -1; }
.own-angles > small:not(.danger) { color: var(--muted-foreground); }

/* The polar diagrams */

svg text { fill: var(--muted-foreground); font-size: 12px; text-anchor: middle; }
.rose { display: block; width: 100%; max-height: 560px; }
.rose path { fill: none; stroke-linecap: round; stroke-linejoin: round; }
.rings :is(path, line) { stroke: color-mix(in srgb, var(--foreground) 14%, transparent); }
.rings .ring-label { text-anchor: end; }
.wind-arrow path { stroke: var(--muted-foreground); stroke-width: 1.5; }
.wind-arrow .hull { fill: var(--foreground); stroke: none; }

.curve, .cloud, .wind-picker button {
  --color: light-dark(oklch(0.55 0.14 var(--hue)), oklch(0.78 0.12 var(--hue)));
}

.cloud { stroke: var(--color); stroke-width: 2.4; opacity: 0.3; }
.old-curve { stroke: var(--old); stroke-width: 1.5; stroke-dasharray: 1 4; }
.curve { stroke: var(--color); stroke-width: 1.3; opacity: 0.55; }
.curve.chosen { stroke-width: 2.6; opacity: 1; }
.curve .dashed { stroke-dasharray: 4 5; }
.curve circle { r: 2px; fill: var(--color); stroke: transparent; stroke-width: 9; cursor: pointer; }
.curve.chosen circle { r: 4px; stroke: var(--card); stroke-width: 1.5; }
.curve circle.old { fill: var(--card); stroke: var(--old); stroke-width: 1.5; }
.curve circle.current { r: 6px; stroke: var(--foreground); stroke-width: 2; }

.wind-picker { display: flex; flex-wrap: wrap; gap: 4px; }

.wind-picker button {
  flex: 1;
  width: auto;
  padding: 5px 2px;
  border-radius: 6px;
  color: var(--color);
  font-weight: 600;
  text-align: center;
  white-space: nowrap;
  cursor: pointer;
}

.wind-picker button:hover { background: var(--secondary); }
.wind-picker button[aria-pressed="true"] { background: var(--color); color: var(--card); }
.rose-frame { display: grid; flex: 1; align-content: space-between; gap: 6px; }
.best { display: grid; grid-auto-flow: column; grid-template: auto auto / 1fr 1fr; gap: 0 12px; margin: 10px 0 0; }
.best dt, .best small { font-size: 0.8rem; font-weight: 400; color: var(--muted-foreground); }
.best dd { display: flex; flex-wrap: wrap; align-items: baseline; gap: 0 6px; margin: 0; }
.best b { font-size: 1.2rem; }
.key { width: 18px; border-top: 2.5px solid var(--muted-foreground); }
.key.old { border-top: 2px dotted var(--old); }
.key.reading { border-top: 3px dotted var(--muted-foreground); opacity: 0.5; }

/* The tacks */

.stretched { align-items: stretch; }
.cell.lead b { font-size: 0.92rem; white-space: nowrap; }
.cell.lead small { white-space: nowrap; }
.cell.lead.port { color: var(--port); background: color-mix(in srgb, var(--port) var(--tint), transparent); }
.cell.lead.starboard { color: var(--starboard); background: color-mix(in srgb, var(--starboard) var(--tint), transparent); }
.cell.lead:is(.port, .starboard) b { color: color-mix(in srgb, currentColor 70%, var(--foreground)); }
.leads { display: grid; grid-template-columns: repeat(auto-fit, minmax(9rem, 1fr)); gap: 12px; margin: 0; }
.leads dt { font-weight: 400; color: var(--muted-foreground); }
.leads dd { margin: 0; }
.leads dd:not(.note) { font-size: 1.15rem; font-weight: 650; }
.side text { fill: currentColor; font-size: 17px; font-weight: 600; }
.side :is(.own, .mirrored, .cloud) { stroke: currentColor; }
.side .own { stroke-width: 2.6; }
.side .mirrored { stroke-width: 1.5; stroke-dasharray: 4 4; }
.side circle { fill: currentColor; stroke: var(--card); stroke-width: 1.5; }
.side circle.current { r: 6px; stroke: var(--foreground); stroke-width: 2; }
