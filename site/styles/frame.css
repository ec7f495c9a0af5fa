/* The frame */

.masthead { background: var(--navy); color: #eef5f8; padding: 14px var(--page-edge) 0; }
.title { display: flex; flex-wrap: wrap; align-items: center; gap: 4px 12px; padding-bottom: 14px; }
.title > svg { width: 26px; height: 26px; color: #7fd0e8; }
.title h1 { margin: 0; font-size: 1.4rem; font-weight: 600; letter-spacing: 0; }
.title p { flex: 1 1 16rem; margin: 0; color: #a9c0ce; }
.title button { background: #ffffff1c; color: inherit; }
.title button.own { background: #ffd166; color: var(--navy); font-weight: 600; }

.stages { display: flex; gap: 0; overflow-x: auto; border: 0; box-shadow: none; }

.stages [role="tab"] {
  position: relative;
  display: grid;
  flex: 1 1 0;
  min-width: max-content;
  justify-content: start;
  justify-items: start;
  gap: 0;
  height: auto;
  margin: 0;
  padding: 9px 26px 10px 16px;
  border: 0;
  border-radius: 10px 10px 0 0;
  box-shadow: none;
  color: #eef5f8;
  outline-offset: -3px;
}

.stages [role="tab"]::before { content: none; }

/* A chevron leads from each stage to the next. */
.stages [role="tab"]::after {
  content: "";
  position: absolute;
  inset: calc(50% - 4px) 12px auto auto;
  width: 8px;
  height: 8px;
  border: solid #5f7d90;
  border-width: 1.5px 1.5px 0 0;
  border-radius: 0;
  background: none;
  rotate: 45deg;
}

.stages [role="tab"]:last-child::after { content: none; }
.stages [role="tab"]:hover { background: #ffffff14; }
.stages [role="tab"][aria-selected="true"] { background: var(--paper); color: var(--foreground); }
.stages b { font-weight: 650; }
.stages small { color: inherit; font-weight: 400; opacity: 0.75; }

.panel {
  display: flex;
  flex-direction: column;
  gap: 12px;
  min-width: 0;
  padding: 16px 18px;
  background: var(--card);
  border: 1px solid var(--border);
  border-radius: 12px;
}

.panel > header { display: flex; flex-wrap: wrap; align-items: baseline; gap: 2px 12px; }
.panel h2 { margin: 0; font: 600 1.25rem var(--font-heading); letter-spacing: 0; }
.panel p { margin: 0; }
.panel tr { --row-background: var(--card); }
.panel thead th { background: var(--card); }
.panel > header p { color: var(--muted-foreground); }

.halves { display: grid; grid-template-columns: repeat(2, minmax(0, 1fr)); align-items: start; gap: 16px; }
.note { font-size: 0.87rem; color: var(--muted-foreground); }
.thirds { display: grid; grid-template-columns: minmax(0, 15fr) minmax(0, 9fr) minmax(0, 11fr); gap: 16px; }
.with-controls { display: grid; grid-template-columns: 20rem minmax(0, 1fr); align-items: start; gap: 16px; }
.offers { display: grid; grid-template-columns: repeat(auto-fit, minmax(17rem, 1fr)); gap: 16px; }
.offers button { align-self: start; margin-top: auto; }
.spells { grid-column: 1 / -1; }
.method { display: grid; grid-template-columns: minmax(0, 1fr) 7.5rem; align-items: start; gap: 24px; }
.port { color: var(--port); }
.starboard { color: var(--starboard); }

.dial { gap: 2px; }
.dial > span { display: flex; justify-content: space-between; gap: 8px; }
.dial b { color: var(--primary-text); white-space: nowrap; }
.dial small:empty { display: none; }
.dial input { width: 100%; max-width: none; }

.legend {
  display: flex;
  flex-wrap: wrap;
  gap: 4px 16px;
  margin: 0;
  padding: 0;
  list-style: none;
  font-size: 0.85rem;
  color: var(--muted-foreground);
}

.legend li { display: flex; align-items: center; gap: 6px; margin: 0; }
.swatch { flex: none; width: 13px; height: 13px; border-radius: 3px; background: var(--color); }
