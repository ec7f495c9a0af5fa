/* The evidence */

.headline { display: flex; align-items: center; gap: 12px; }
.headline b { font-size: 2.2rem; font-weight: 650; line-height: 1.1; }
.explanation { min-height: 3em; color: var(--muted-foreground); }
.facts { display: grid; grid-template-columns: auto auto; gap: 0; margin: 0; }
.facts > * { margin: 0; padding: 8px 0; border-top: 1px solid var(--border); font-size: 0.93rem; }
.facts dt { font-weight: 400; }
.facts dt:not([class]) { color: var(--muted-foreground); }
.facts dd { padding-left: 8px; white-space: nowrap; font-weight: 550; text-align: end; }
.rival small { display: block; font-weight: 400; color: var(--muted-foreground); }

.butterfly { display: block; width: 100%; max-height: 380px; }
.butterfly text { font-size: 13px; }
.bars rect { fill: currentColor; opacity: 0.75; }
.bars text { fill: currentColor; text-anchor: start; }
.spread { width: 100%; max-height: 220px; }
.spread rect { fill: var(--muted); }
.spread text { font-size: 13px; }
.spread .start { text-anchor: start; }
.spread .end { text-anchor: end; }
.dots { stroke: currentColor; stroke-width: 3; stroke-linecap: round; opacity: 0.55; }
.axis { stroke: var(--input); }
.marker path { stroke: currentColor; stroke-width: 2; }
.marker text { fill: currentColor; font-weight: 600; }
@media (width >= 900px) {
  .vane .butterfly { max-height: 460px; }
  .vane .butterfly text { font-size: 7px; }
  .vane :is(.marker path, .axis) { stroke-width: 0.8; }
}

.marker.old { color: var(--old); stroke-dasharray: 2 3; }
