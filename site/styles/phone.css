/* On a narrow screen the plan stays in view, and the panel scrolls below it. */
@media screen and (width < 56rem) and (orientation: portrait) {
  .app > main { flex-direction: column; }
  #plan-frame { flex: none; height: 48dvh; }
  .panel, .panel.roomy { flex: 1; width: auto; min-height: 0; border: 0; }
  #notices { bottom: 52dvh; }
}

@media screen and (width < 40rem) {
  .top-bar { padding-inline: 0.75rem 0.25rem; gap: 0; }
  .top-bar h1 { font-size: 1rem; }
  .top-bar button { min-width: 0; width: 2.4rem; padding-inline: 0; }

  .plan-bar { inset-inline: 0.5rem; font-size: 0.8rem; }
  .plan-bar.top { top: 0.5rem; }
  .plan-bar.bottom { bottom: 0.5rem; }
  .plan-bar button { font-size: inherit; }
  .hint { padding: 0.15rem 0.4rem; line-height: 1.2; }
  #plan text { font-size: 11px; }
  .handle > :not(.touch-area) { scale: 0.8; }
  .caption { display: none; }

  .panel section { padding-inline: 0.75rem; }
  .figures div { flex-wrap: wrap; gap: 0 1rem; }
  .key { grid-template-columns: 4rem 1fr; }
  .panel .readings :is(th, td) { padding-inline: 0.15rem; font-size: 0.72rem; }
  .panel .readings td:last-child { min-width: 3.3rem; }
  .panel .readings td:last-child, .panel .readings td:last-child * { white-space: normal; }
}

/* Where a curve's ten columns don't fit, each row has its outside end below its inside end. */
@media screen and (width < 68rem) {
  .readings.curved :is(table, thead, tbody) { display: block; }
  .readings.curved tr { display: grid; grid-template-columns: 2fr 3fr 3fr 3fr 3fr 7fr; border-bottom: 1px solid var(--border); }
  .panel .readings.curved :is(th, td) { min-width: 0; width: auto; height: auto; padding: 0.2rem 0.15rem; border: 0; box-shadow: none; font-size: 0.72rem; }
  .readings.curved tr > :nth-child(-n + 2) { grid-row: span 2; align-content: center; }
  .readings.curved td::before, .readings.curved td::after { display: none; }
}
