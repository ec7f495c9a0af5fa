/* The logs */

.paste { height: 9.5rem; field-sizing: fixed; font: 0.85rem/1.5 ui-monospace, monospace; }
.panel.dropping { outline: 2px dashed var(--ring); }
.logs { margin: 0; padding: 0; list-style: none; }
.logs > li { display: grid; gap: 8px; margin: 0; padding: 12px 0; border-top: 1px solid var(--border); }
.logs header { display: flex; justify-content: space-between; gap: 12px; }
.logs h3 { margin: 0; font-size: 1rem; overflow-wrap: anywhere; }
.logs header p { color: var(--muted-foreground); }
.logs details { margin: 0; padding: 0; border: 0; }
.logs summary { padding: 2px 0; font-size: 0.9rem; }
.instruments { display: grid; grid-template-columns: 1fr 1fr; gap: 6px 10px; margin: 0; font-size: 0.9rem; }
.instruments dt { color: var(--muted-foreground); font-size: 0.8rem; font-weight: normal; }
.instruments dd { margin: 0; overflow-wrap: anywhere; }
.heard { font-size: 0.9rem; overflow-wrap: anywhere; }
.problems summary { color: var(--warning); }
.question { display: grid; gap: 6px; padding: 10px 12px; border-radius: 8px; background: var(--muted); }
.question.open { background: var(--warning-soft); }
.advice { display: flex; flex-wrap: wrap; align-items: center; justify-content: space-between; min-height: 3.5rem; }
.holdup { gap: 8px; margin-bottom: 16px; }
.holdup p { margin: 0; }
.omission { display: flex; align-items: start; }
.omission svg { flex: none; margin-top: 0.2em; color: var(--warning); }
.omission p { min-width: 0; overflow-wrap: anywhere; }
.mapping { display: grid; grid-template-columns: repeat(auto-fill, minmax(10rem, 1fr)); gap: 10px; margin-top: 8px; }
.engines { display: grid; gap: 4px; margin-top: 10px; }
