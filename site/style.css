@import "stet/look";

@palette { color: #12708f; gray: cool }

:root {
  --radius: 8px;
  --font-heading: "Iowan Old Style", "Palatino Linotype", Palatino, Charter, Georgia, serif;
  --navy: #0d2638;
  --paper: light-dark(#f4f2ec, #0e161d);
  --port: light-dark(#cf3a3a, #ff7d76);
  --starboard: light-dark(#12855a, #4fd39b);
  --old: light-dark(#9a6708, #e5b458);
  --hatch: repeating-linear-gradient(
    135deg,
    color-mix(in srgb, var(--old) 16%, transparent) 0 2px,
    transparent 2px 7px
  );
  --gutter: clamp(12px, 2.2vw, 28px);
  --page-edge: max(var(--gutter), (100% - 1440px) / 2);
}

html, body { background: var(--paper); font-variant-numeric: tabular-nums; }
main { padding: 18px var(--page-edge) 48px; }

/* The frame */

.masthead { background: var(--navy); color: #eef5f8; padding: 14px var(--page-edge) 0; }
.title { display: flex; flex-wrap: wrap; align-items: center; gap: 4px 12px; padding-bottom: 14px; }
.title > svg { width: 26px; height: 26px; color: #7fd0e8; }
.title h1 { margin: 0; font-size: 1.4rem; font-weight: 600; letter-spacing: 0; }
.title p { flex: 1 1 16rem; margin: 0; color: #a9c0ce; }
.title button { background: #ffffff1c; color: inherit; }
.title button.own { background: #ffd166; color: var(--navy); font-weight: 600; }

.stages { display: flex; gap: 0; overflow-x: auto; border: 0; box-shadow: none; }

.stages [role="tab"] {
  position: relative;
  display: grid;
  flex: 1 1 0;
  min-width: max-content;
  justify-content: start;
  justify-items: start;
  gap: 0;
  height: auto;
  margin: 0;
  padding: 9px 26px 10px 16px;
  border: 0;
  border-radius: 10px 10px 0 0;
  box-shadow: none;
  color: #eef5f8;
  outline-offset: -3px;
}

.stages [role="tab"]::before { content: none; }

/* A chevron leads from each stage to the next. */
.stages [role="tab"]::after {
  content: "";
  position: absolute;
  inset: calc(50% - 4px) 12px auto auto;
  width: 8px;
  height: 8px;
  border: solid #5f7d90;
  border-width: 1.5px 1.5px 0 0;
  border-radius: 0;
  background: none;
  rotate: 45deg;
}

.stages [role="tab"]:last-child::after { content: none; }
.stages [role="tab"]:hover { background: #ffffff14; }
.stages [role="tab"][aria-selected="true"] { background: var(--paper); color: var(--foreground); }
.stages b { font-weight: 650; }
.stages small { color: inherit; font-weight: 400; opacity: 0.75; }

.panel {
  display: flex;
  flex-direction: column;
  gap: 12px;
  min-width: 0;
  padding: 16px 18px;
  background: var(--card);
  border: 1px solid var(--border);
  border-radius: 12px;
}

.panel > header { display: flex; flex-wrap: wrap; align-items: baseline; gap: 2px 12px; }
.panel h2 { margin: 0; font: 600 1.25rem var(--font-heading); letter-spacing: 0; }
.panel p { margin: 0; }
.panel tr { --row-background: var(--card); }
.panel thead th { background: var(--card); }
.panel > header p { color: var(--muted-foreground); }

.halves { display: grid; grid-template-columns: repeat(2, minmax(0, 1fr)); align-items: start; gap: 16px; }
.note { font-size: 0.87rem; color: var(--muted-foreground); }
.thirds { display: grid; grid-template-columns: minmax(0, 15fr) minmax(0, 9fr) minmax(0, 11fr); gap: 16px; }
.with-controls { display: grid; grid-template-columns: 20rem minmax(0, 1fr); align-items: start; gap: 16px; }
.offers { display: grid; grid-template-columns: repeat(auto-fit, minmax(17rem, 1fr)); gap: 16px; }
.offers button { align-self: start; margin-top: auto; }
.spells { grid-column: 1 / -1; }
.method { display: grid; grid-template-columns: minmax(0, 1fr) 7.5rem; align-items: start; gap: 24px; }
.port { color: var(--port); }
.starboard { color: var(--starboard); }

.dial { gap: 2px; }
.dial > span { display: flex; justify-content: space-between; gap: 8px; }
.dial b { color: var(--primary-text); white-space: nowrap; }
.dial small:empty { display: none; }
.dial input { width: 100%; max-width: none; }

.legend {
  display: flex;
  flex-wrap: wrap;
  gap: 4px 16px;
  margin: 0;
  padding: 0;
  list-style: none;
  font-size: 0.85rem;
  color: var(--muted-foreground);
}

.legend li { display: flex; align-items: center; gap: 6px; margin: 0; }
.swatch { flex: none; width: 13px; height: 13px; border-radius: 3px; background: var(--color); }

/* The logs */

.paste { height: 9.5rem; field-sizing: fixed; font: 0.85rem/1.5 ui-monospace, monospace; }
.panel.dropping { outline: 2px dashed var(--ring); }
.logs { margin: 0; padding: 0; list-style: none; }
.logs > li { display: grid; gap: 8px; margin: 0; padding: 12px 0; border-top: 1px solid var(--border); }
.logs header { display: flex; justify-content: space-between; gap: 12px; }
.logs h3 { margin: 0; font-size: 1rem; overflow-wrap: anywhere; }
.logs header p { color: var(--muted-foreground); }
.logs details { margin: 0; padding: 0; border: 0; }
.logs summary { padding: 2px 0; font-size: 0.9rem; }
.problems summary { color: var(--warning); }
.question { display: grid; gap: 6px; padding: 10px 12px; border-radius: 8px; background: var(--muted); }
.question.open { background: var(--warning-soft); }
.advice { display: flex; flex-wrap: wrap; align-items: center; justify-content: space-between; min-height: 3.5rem; }
.holdup { gap: 8px; margin-bottom: 16px; }
.holdup p { margin: 0; }
.mapping { display: grid; grid-template-columns: repeat(auto-fill, minmax(10rem, 1fr)); gap: 10px; margin-top: 8px; }

/* The polar tables */

.matrix :is(td, th) { height: auto; padding: 1.5px; border: 0; text-align: center; }
.matrix th { padding-block: 4px; }
.matrix td:first-child { width: 3.4rem; font-weight: 600; color: var(--muted-foreground); }

.cell {
  display: grid;
  justify-items: center;
  gap: 0;
  width: 100%;
  min-width: 3.4rem;
  padding: 4px 2px;
  border-radius: 6px;
  line-height: 1.2;
  cursor: pointer;
}

.cell b { font-size: 1rem; font-weight: 620; }
.cell small { font-size: 0.72rem; color: var(--muted-foreground); }
.cell:hover { box-shadow: inset 0 0 0 1.5px var(--ring); }
.cell[aria-pressed="true"] { box-shadow: inset 0 0 0 2px var(--foreground); }
.cell.measured, .swatch.measured { background: color-mix(in srgb, #1aa3cc var(--tint, 30%), transparent); }
.cell.old, .swatch.old { background: var(--hatch); }
.cell.old :is(b, small) { color: var(--old); font-style: italic; }
.cell.blank, .swatch.blank { background: none; color: var(--muted-foreground); }
.swatch.old { border: 1px solid var(--old); }
.swatch.blank { border: 1px dashed var(--input); }

/* The polar diagrams */

svg text { fill: var(--muted-foreground); font-size: 12px; text-anchor: middle; }
.rose { display: block; width: 100%; max-height: 560px; }
.rose path { fill: none; stroke-linecap: round; stroke-linejoin: round; }
.rings :is(path, line) { stroke: color-mix(in srgb, var(--foreground) 14%, transparent); }
.rings .ring-label { text-anchor: end; }
.wind-arrow path { stroke: var(--muted-foreground); stroke-width: 1.5; }
.wind-arrow .hull { fill: var(--foreground); stroke: none; }

.curve, .cloud, .wind-picker button {
  --color: light-dark(oklch(0.55 0.14 var(--hue)), oklch(0.78 0.12 var(--hue)));
}

.cloud { stroke: var(--color); stroke-width: 2.4; opacity: 0.3; }
.old-curve { stroke: var(--old); stroke-width: 1.5; stroke-dasharray: 1 4; }
.curve { stroke: var(--color); stroke-width: 1.3; opacity: 0.55; }
.curve.chosen { stroke-width: 2.6; opacity: 1; }
.curve .dashed { stroke-dasharray: 4 5; }
.curve circle { r: 2px; fill: var(--color); stroke: transparent; stroke-width: 9; cursor: pointer; }
.curve.chosen circle { r: 4px; stroke: var(--card); stroke-width: 1.5; }
.curve circle.old { fill: var(--card); stroke: var(--old); stroke-width: 1.5; }
.curve circle.current { r: 6px; stroke: var(--foreground); stroke-width: 2; }

.wind-picker { display: flex; flex-wrap: wrap; gap: 4px; }

.wind-picker button {
  flex: 1;
  width: auto;
  padding: 5px 6px;
  border-radius: 6px;
  color: var(--color);
  font-weight: 600;
  text-align: center;
  white-space: nowrap;
  cursor: pointer;
}

.wind-picker button:hover { background: var(--secondary); }
.wind-picker button[aria-pressed="true"] { background: var(--color); color: var(--card); }
.rose-frame { display: grid; flex: 1; align-content: space-between; gap: 6px; }
.best { display: grid; grid-auto-flow: column; grid-template: auto auto / 1fr 1fr; gap: 0 12px; margin: 10px 0 0; }
.best dt, .best small { font-size: 0.8rem; font-weight: 400; color: var(--muted-foreground); }
.best dd { display: flex; flex-wrap: wrap; align-items: baseline; gap: 0 6px; margin: 0; }
.best b { font-size: 1.2rem; }
.key { width: 18px; border-top: 2.5px solid var(--muted-foreground); }
.key.old { border-top: 2px dotted var(--old); }
.key.reading { border-top: 3px dotted var(--muted-foreground); opacity: 0.5; }

/* The tacks */

.stretched { align-items: stretch; }
.cell.lead b { font-size: 0.92rem; white-space: nowrap; }
.cell.lead small { white-space: nowrap; }
.cell.lead.port { color: var(--port); background: color-mix(in srgb, var(--port) var(--tint), transparent); }
.cell.lead.starboard { color: var(--starboard); background: color-mix(in srgb, var(--starboard) var(--tint), transparent); }
.cell.lead:is(.port, .starboard) b { color: color-mix(in srgb, currentColor 70%, var(--foreground)); }
.leads { display: grid; grid-template-columns: repeat(auto-fit, minmax(9rem, 1fr)); gap: 12px; margin: 0; }
.leads dt { font-weight: 400; color: var(--muted-foreground); }
.leads dd { margin: 0; }
.leads dd:not(.note) { font-size: 1.15rem; font-weight: 650; }
.side text { fill: currentColor; font-size: 17px; font-weight: 600; }
.side :is(.own, .mirrored, .cloud) { stroke: currentColor; }
.side .own { stroke-width: 2.6; }
.side .mirrored { stroke-width: 1.5; stroke-dasharray: 4 4; }
.side circle { fill: currentColor; stroke: var(--card); stroke-width: 1.5; }
.side circle.current { r: 6px; stroke: var(--foreground); stroke-width: 2; }

/* The evidence */

.headline { display: flex; align-items: center; gap: 12px; }
.headline b { font-size: 2.2rem; font-weight: 650; line-height: 1.1; }
.explanation { min-height: 3em; color: var(--muted-foreground); }
.facts { display: grid; grid-template-columns: auto auto; gap: 0; margin: 0; }
.facts > * { margin: 0; padding: 8px 0; border-top: 1px solid var(--border); font-size: 0.93rem; }
.facts dt { font-weight: 400; }
.facts dt:not([class]) { color: var(--muted-foreground); }
.facts dd { padding-left: 8px; white-space: nowrap; font-weight: 550; text-align: end; }

.butterfly { display: block; width: 100%; max-height: 380px; }
.butterfly text { font-size: 13px; }
.bars rect { fill: currentColor; opacity: 0.75; }
.bars text { fill: currentColor; text-anchor: start; }
.spread { width: 100%; max-height: 220px; }
.spread rect { fill: var(--muted); }
.spread text { font-size: 13px; }
.spread .start { text-anchor: start; }
.spread .end { text-anchor: end; }
.dots { stroke: currentColor; stroke-width: 3; stroke-linecap: round; opacity: 0.55; }
.axis { stroke: var(--input); }
.marker path { stroke: currentColor; stroke-width: 2; }
.marker text { fill: currentColor; font-weight: 600; }
@media (width >= 900px) {
  .vane .butterfly { max-height: 460px; }
  .vane .butterfly text { font-size: 7px; }
  .vane :is(.marker path, .axis) { stroke-width: 0.8; }
}

.marker.old { color: var(--old); stroke-dasharray: 2 3; }

/* The timeline and the wind triangle */

.boat_speed, .wind_direction, .true_angle { color: light-dark(#33495a, #c2d2de); }
.apparent_speed { color: light-dark(#b4591a, #f2a066); }
.true_speed { color: light-dark(#0f78a0, #62c4e8); }

.navigation { display: flex; flex-wrap: wrap; align-items: center; gap: 2px; }
.navigation p { display: flex; flex: 1 1 16rem; flex-wrap: wrap; align-items: baseline; gap: 0 12px; }
.timeline, .times { margin-left: 3.4rem; }
.timeline { position: relative; display: grid; gap: 8px; cursor: crosshair; touch-action: pan-y; user-select: none; }
.timeline svg { display: block; width: 100%; }
.lane { position: relative; margin: 0; }
.lane figcaption { margin: 0 0 2px; color: inherit; font-size: 0.85rem; font-weight: 600; }
.lane svg { height: 100px; border-radius: 4px; background: var(--muted); }
.lane small { position: absolute; right: calc(100% + 6px); color: var(--muted-foreground); white-space: nowrap; }
.lane .highest { bottom: 84px; }
.lane .lowest { bottom: 0; }
.trace, .gaps { fill: none; stroke: currentColor; stroke-linejoin: round; vector-effect: non-scaling-stroke; }
.trace { stroke-width: 1.2; }
.gaps { stroke: var(--input); stroke-dasharray: 3 3; }
.shade { fill: var(--foreground); opacity: 0.1; }
.cursor, .brush { position: absolute; inset-block: 0; pointer-events: none; }
.cursor { border-left: 1.5px solid var(--foreground); }
.brush { background: color-mix(in srgb, var(--ring) 25%, transparent); }
.times { display: flex; justify-content: space-between; margin-top: -6px; }
.times, .scrubbers { font-size: 0.8rem; color: var(--muted-foreground); }
.scrubbers { display: grid; grid-template-columns: 3.4rem minmax(0, 1fr); align-items: center; }
.scrubbers > input { width: 100%; max-width: none; }

.triangle { width: 100%; max-height: 280px; fill: none; stroke-width: 2.5; stroke-linecap: round; }
.triangle path { stroke: currentColor; }
.triangle .hull { fill: var(--accent); stroke: var(--input); stroke-width: 1; }

/* What was discarded */

.verdict-kept { --color: #36a8cf; }
.verdict-engine { --color: light-dark(#3d4852, #aab6c0); }
.verdict-engine_unknown { --color: #a9825a; }
.verdict-struck { --color: #d6456f; }
.verdict-stopped { --color: light-dark(#aeb7bf, #56626c); }
.verdict-maneuver { --color: #f2a93b; }
.verdict-gap { --color: #7b9a4b; }
.verdict-unsteady { --color: #9667d9; }
.verdict-off_table { --color: light-dark(#e6d3ae, #7a6c4f); }

.bands { height: 40px; border-radius: 4px; shape-rendering: crispEdges; }
.bands path { fill: var(--color); }
.readout { display: flex; flex-wrap: wrap; gap: 2px 20px; padding: 8px 12px; border-radius: 8px; background: var(--muted); }
.readout b { display: flex; align-items: center; gap: 6px; min-width: 8.5rem; }
.tally, .struck { display: grid; margin: 0; padding: 0; list-style: none; }
.tally { grid-template-columns: repeat(auto-fill, minmax(13.5rem, 1fr)); gap: 10px; }
.tally li { display: grid; margin: 0; padding-left: 10px; border-left: 6px solid var(--color); }
.tally small { color: var(--muted-foreground); }
.struck:empty { display: none; }
.struck li { display: flex; align-items: center; justify-content: space-between; gap: 8px; }

@media (900px <= width < 1240px) {
  .thirds { grid-template-columns: minmax(0, 3fr) minmax(0, 2fr); }
  .thirds > :nth-child(3) { grid-column: 1 / -1; }
}

@media (width < 900px) {
  .halves, .thirds, .with-controls { grid-template-columns: minmax(0, 1fr); }
  .panel { padding: 14px 12px; }
  .times > :nth-child(even) { display: none; }
}

@media (width < 980px) {
  .stages { display: grid; grid-template-columns: repeat(4, 1fr); gap: 2px; padding-bottom: 8px; }
  .stages [role="tab"] { min-width: 0; padding: 6px 8px; border-radius: 8px; white-space: normal; text-align: start; }
  .stages [role="tab"]::after { content: none; }
}

@media (width < 520px) {
  .title p { flex-basis: 10rem; font-size: 0.85rem; }
  .title h1 { flex-basis: calc(100% - 40px); }
  .stages small { display: none; }
  .cell { min-width: 0; padding-inline: 1px; }
  .cell b { font-size: 0.85rem; }
  .cell.lead { padding-inline: 5px; }
  .stretched .rose text { font-size: 19px; }
  .matrix :is(td, th) { padding-inline: 1px; font-size: 0.75rem; }
  .matrix td:first-child { width: auto; }
  .wind-picker button { padding-inline: 2px; font-size: 0.85rem; }
}
