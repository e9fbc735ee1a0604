/* On a narrow screen the plan stays in view, and the panel scrolls below it. */
@media screen and (width < 56rem) and (orientation: portrait) {
  .app > main { flex-direction: column; }
  #plan-frame { flex: none; height: 48dvh; }
  .panel, .panel.roomy { flex: 1; width: auto; min-height: 0; border: 0; }
}

@media screen and (width < 40rem) {
  .top-bar { padding-inline: 0.75rem 0.25rem; gap: 0; }
  .top-bar h1 { font-size: 1rem; }
  .top-bar button { min-width: 0; width: 2.4rem; padding-inline: 0; }

  .plan-bar { inset-inline: 0.5rem; font-size: 0.8rem; }
  .plan-bar.top { top: 0.5rem; }
  .plan-bar.bottom { bottom: 0.5rem; }
  .plan-bar button { font-size: inherit; }
  .hint { padding: 0.15rem 0.4rem; line-height: 1.2; }
  #plan text { font-size: 11px; }
  .handle > :not(.touch-area) { scale: 0.8; }
  .caption { display: none; }

  .panel section { padding-inline: 0.75rem; }
  .figures div { flex-wrap: wrap; gap: 0 1rem; }
  .key { grid-template-columns: 4rem 1fr; }
  .panel .readings :is(th, td) { padding-inline: 0.15rem; font-size: 0.72rem; }
  .panel .readings td:last-child { min-width: 3.3rem; }
  .panel .readings td:last-child, .panel .readings td:last-child * { white-space: normal; }
}
