/* The timeline and the wind triangle */

.boat_speed, .wind_direction, .true_angle { color: light-dark(#33495a, #c2d2de); }
.apparent_speed { color: light-dark(#b4591a, #f2a066); }
.true_speed { color: light-dark(#0f78a0, #62c4e8); }

.navigation { display: flex; flex-wrap: wrap; align-items: center; gap: 2px; }
.navigation p { display: flex; flex: 1 1 16rem; flex-wrap: wrap; align-items: baseline; gap: 0 12px; }
.timeline, .times { margin-left: 3.4rem; }
.timeline { position: relative; display: grid; gap: 8px; cursor: crosshair; touch-action: pan-y; user-select: none; outline: none; }
.timeline svg { display: block; width: 100%; }
.lane { position: relative; margin: 0; }
.lane figcaption { margin: 0 0 2px; color: inherit; font-size: 0.85rem; font-weight: 600; }
.lane svg { height: 100px; border-radius: 4px; background: var(--muted); }
.lane small { position: absolute; right: calc(100% + 6px); color: var(--muted-foreground); white-space: nowrap; }
.lane .highest { bottom: 84px; }
.lane .lowest { bottom: 0; }
.trace, .gaps { fill: none; stroke: currentColor; stroke-linejoin: round; vector-effect: non-scaling-stroke; }
.trace { stroke-width: 1.2; }
.gaps { stroke: var(--input); stroke-dasharray: 3 3; }
.shade { fill: var(--foreground); opacity: 0.1; }
.cursor, .brush { position: absolute; inset-block: 0; pointer-events: none; }
.cursor { border-left: 1.5px solid var(--foreground); }
.brush { background: color-mix(in srgb, var(--ring) 25%, transparent); }
.times { display: flex; justify-content: space-between; margin-top: -6px; }
.times, .scrubbers { font-size: 0.8rem; color: var(--muted-foreground); }
.scrubbers { display: grid; grid-template-columns: 3.4rem minmax(0, 1fr); align-items: center; }
.scrubbers > input { width: 100%; max-width: none; }

.triangle { width: 100%; max-height: 280px; fill: none; stroke-width: 2.5; stroke-linecap: round; }
.triangle path { stroke: currentColor; }
.triangle .hull { fill: var(--accent); stroke: var(--input); stroke-width: 1; }

/* What was discarded */

.verdict-kept { --color: #36a8cf; }
.verdict-engine { --color: light-dark(#3d4852, #aab6c0); }
.verdict-engine_unknown { --color: #a9825a; }
.verdict-struck { --color: #d6456f; }
.verdict-stopped { --color: light-dark(#aeb7bf, #56626c); }
.verdict-maneuver { --color: #f2a93b; }
.verdict-gap { --color: #7b9a4b; }
.verdict-sensor { --color: light-dark(#1f3fae, #6f8cff); }
.verdict-unsteady { --color: #9667d9; }
.verdict-off_table { --color: light-dark(#e6d3ae, #7a6c4f); }

.bands { height: 40px; border-radius: 4px; shape-rendering: crispEdges; }
.bands path { fill: var(--color); }
.readout { display: flex; flex-wrap: wrap; gap: 2px 20px; padding: 8px 12px; border-radius: 8px; background: var(--muted); }
.readout b { display: flex; align-items: center; gap: 6px; min-width: 8.5rem; }
.tally, .struck { display: grid; margin: 0; padding: 0; list-style: none; }
.tally { grid-template-columns: repeat(auto-fill, minmax(13.5rem, 1fr)); gap: 10px; }
.tally li { display: grid; margin: 0; padding-left: 10px; border-left: 6px solid var(--color); }
.tally small { color: var(--muted-foreground); }
.struck:empty { display: none; }
.struck li { display: flex; align-items: center; justify-content: space-between; gap: 8px; }
