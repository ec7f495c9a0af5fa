/* Narrower windows */

@media (900px <= width < 1240px) {
  .thirds { grid-template-columns: minmax(0, 3fr) minmax(0, 2fr); }
  .thirds > :nth-child(3) { grid-column: 1 / -1; }
}

@media (width < 900px) {
  .halves, .thirds, .with-controls { grid-template-columns: minmax(0, 1fr); }
  .panel { padding: 14px 12px; }
  .times > :nth-child(even) { display: none; }
}

@media (width < 980px) {
  .stages { display: grid; grid-template-columns: repeat(4, 1fr); gap: 2px; padding-bottom: 8px; }
  .stages [role="tab"] { min-width: 0; padding: 6px 8px; border-radius: 8px; white-space: normal; text-align: start; }
  .stages [role="tab"]::after { content: none; }
}

@media (width < 520px) {
  .title p { flex-basis: 10rem; font-size: 0.85rem; }
  .title h1 { flex-basis: calc(100% - 40px); }
  .navigation p { flex-basis: 100%; }
  .stages small { display: none; }
  .cell { min-width: 0; padding-inline: 1px; }
  .cell b { font-size: 0.85rem; }
  .cell.lead { padding-inline: 5px; }
  .stretched .rose text { font-size: 19px; }
  .matrix :is(td, th) { padding-inline: 1px; font-size: 0.75rem; }
  .matrix td:first-child { width: auto; }
  .wind-picker button { font-size: 0.85rem; }
}
