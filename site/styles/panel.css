/* The panel beside the plan. */
.panel {
  display: flex;
  flex: none;
  flex-direction: column;
  width: 25rem;
  border-inline-start: 1px solid var(--border);
}

.panel-body { flex: 1; min-height: 0; overflow-y: auto; }

.panel section { display: grid; grid-template-columns: minmax(0, 1fr); gap: 0.7rem; padding: 1rem 1.25rem; }
.panel section + section { border-top: 1px solid var(--border); }
.panel :is(h2, h3, p, dl) { margin: 0; }
.panel h2 { font-size: 1rem; }
.panel h3 { color: var(--muted-foreground); font-size: 0.85rem; font-weight: 400; letter-spacing: 0; }
.panel .segmented { display: flex; width: auto; }
.panel .segmented button { flex: 1; padding-inline: 0; }

.fields { display: grid; grid-template-columns: repeat(3, minmax(0, 1fr)); gap: 0.7rem; align-items: start; }
.fields > :is(small, button) { align-self: end; }
.number-field input { width: 100%; min-width: 0; font-variant-numeric: tabular-nums; }

.figures { display: grid; gap: 0.35rem; }
.figures div { display: flex; justify-content: space-between; align-items: baseline; gap: 1rem; }
.figures dt { color: var(--muted-foreground); }
.figures dd { margin: 0; font-weight: 600; font-variant-numeric: tabular-nums; white-space: nowrap; }

.panel > [role=tablist] { flex: none; padding-inline: 1.25rem; }
.panel > [role=tablist] [role=tab] { flex: 1; min-height: 2.9rem; }
.panel .panel-body { margin: 0; padding: 0; }
.panel section > header { display: flex; align-items: center; justify-content: space-between; gap: 0.5rem; }

.chips { display: flex; flex-wrap: wrap; gap: 0.4rem; }

.panel :is(th, td) { padding: 0.3rem 0.4rem; font-variant-numeric: tabular-nums; }
.corners .number-field { width: 5.8rem; margin-inline-start: auto; white-space: normal; }
.samples { display: grid; grid-template-columns: 1fr 1fr; gap: 0.4rem; }

.panel.roomy { width: min(37rem, 55vw); }
.chips [aria-pressed=true] { background: var(--foreground); color: var(--background); }
.way-choice { display: flex; align-items: center; gap: 0.7rem; white-space: nowrap; }
.way-choice select { width: auto; }

.readings th { white-space: normal; vertical-align: bottom; line-height: 1.2; }
.readings td.from-a { background: color-mix(in srgb, var(--tape-a) 16%, transparent); }
.readings td.from-b { background: color-mix(in srgb, var(--tape-b) 18%, transparent); }
.readings tr:has([aria-current]) { font-weight: 700; }

/* A curve's table has two more columns, and a rule before each end. */
.panel .readings.curved :is(th, td) { padding-inline: 0.25rem; font-size: 0.78rem; }
.readings.curved td.check { min-width: 4.4rem; }
.readings.curved td.check, .readings.curved td.check * { white-space: normal; text-wrap: balance; }
.readings.curved tr > :is(:nth-child(3), :nth-child(7)) { border-inline-start: 1px solid var(--muted-foreground); }

.key { display: grid; grid-template-columns: auto 1fr; gap: 0.4rem 1rem; font-size: 0.82rem; }
.key dt { color: var(--foreground); font-weight: 600; }
.key dd { margin: 0; color: var(--muted-foreground); }
.swatch { width: 0.6rem; height: 0.6rem; border-radius: 50%; background: var(--zone); }

.events-dialog[open] { display: grid; gap: 1rem; }
.events-dialog footer { margin: 0; }
.event-choices { display: grid; grid-template-columns: repeat(auto-fill, minmax(6.5rem, 1fr)); gap: 0.5rem; }
.panel .sheet-marks h3 { color: var(--foreground); font-size: 0.95rem; font-weight: 600; }

.panel-body > footer { display: flex; justify-content: end; padding: 0.25rem 1.25rem 1.25rem; }
