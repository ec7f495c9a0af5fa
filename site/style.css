@import "stet/look";
@import "./styles/frame.css";
@import "./styles/logs.css";
@import "./styles/polar.css";
@import "./styles/evidence.css";
@import "./styles/timeline.css";
@import "./styles/narrow.css";

@palette { color: #12708f; gray: cool }

:root {
  --radius: 8px;
  --font-heading: "Iowan Old Style", "Palatino Linotype", Palatino, Charter, Georgia, serif;
  --navy: #0d2638;
  --paper: light-dark(#f4f2ec, #0e161d);
  --port: light-dark(#cf3a3a, #ff7d76);
  --starboard: light-dark(#12855a, #4fd39b);
  --old: light-dark(#9a6708, #e5b458);
  --hatch: repeating-linear-gradient(
    135deg,
    color-mix(in srgb, var(--old) 16%, transparent) 0 2px,
    transparent 2px 7px
  );
  --gutter: clamp(12px, 2.2vw, 28px);
  --page-edge: max(var(--gutter), (100% - 1440px) / 2);
}

html, body { background: var(--paper); font-variant-numeric: tabular-nums; }
main { padding: 18px var(--page-edge) 48px; }
