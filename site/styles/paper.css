/* On paper the plan comes first, in pale colors, and the panel runs on below it. */
@media print {
  .app {
    --paper: white;
    --paper-line: white;
    --grass: #f1f6ee;
    --grass-stripe: #f1f6ee;
    --track: #dd9078;
    --tape-a: #f2c200;
    --tape-b: #4dbbe6;
  }

  .app, .app > main, .panel { display: block; height: auto; }
  .top-bar { padding: 0; }
  .top-bar button, .panel > [role=tablist], .panel .screen-only { display: none; }

  /* Of the plan's bars, only the warning that the track doesn't fit is printed. */
  .plan-bar > :not(#verdict), #verdict.fits { display: none; }
  #verdict { background: white; color: #be123c; border: 2px solid; box-shadow: none; }

  #plan-frame { height: 13cm; }
  .plan { --words: var(--ink); --halo: white; }
  .margin, .rule { stroke: #555; }
  .tape { filter: none; }

  /* The Sheet has a plan that is drawn for paper. A warning goes above it, where it hides no label. */
  #paper-plan { display: block; max-width: none; margin-inline: auto; }
  #plan-frame:has(#paper-plan) { height: auto; overflow: visible; }
  #plan-frame:has(#paper-plan) #plan { display: none; }
  #plan-frame:has(#paper-plan) .plan-bar { position: static; }
  #plan-frame:has(#paper-plan) #verdict { margin-top: 0.5rem; }

  .panel, .panel.roomy { width: auto; border: 0; }
  .panel-body { overflow: visible; }
  .panel section { padding: 0.6rem 0; gap: 0.4rem; }
  .panel :is(th, td) { height: auto; padding-block: 0.15rem; }
  .together { break-inside: avoid; }
}
