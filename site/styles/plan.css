/* The plan, and what is on the ground in it. */
#plan-frame {
  position: relative;
  flex: 1;
  min-width: 0;
  overflow: hidden;
  background: radial-gradient(var(--paper-line) 1.5px, transparent 1.5px) 0 0 / 20px 20px, var(--paper);
}

#plan {
  position: absolute;
  width: 100%;
  height: 100%;
  touch-action: none;
  user-select: none;
}

#paper-plan { display: none; }
.definitions { position: absolute; }

.ground path { vector-effect: non-scaling-stroke; }

.grass { fill: var(--grass); }
.grass-stripe { fill: var(--grass-stripe); }
.field { fill: url(#mown); fill-rule: evenodd; }

.fence {
  fill: none;
  stroke: var(--fence);
  stroke-width: 2.5;
  stroke-linejoin: round;
  stroke-linecap: round;
  pointer-events: none;
}

.fence.crossed { stroke: var(--alarm); stroke-width: 4; }
.overrun { fill: var(--alarm); opacity: 0.6; clip-path: url(#beyond-fence); pointer-events: none; }
.margin { fill: #fff2; stroke: #fffc; stroke-dasharray: 5 4; }
.surface { fill: var(--track); fill-rule: evenodd; }
.lane-line { fill: none; stroke: #fffb; stroke-width: 1; }
.finish-line { stroke: white; stroke-width: 4; }

/* The bars float over the plan, and let the pointer through between their controls. */
.plan-bar {
  position: absolute;
  inset-inline: 0.75rem;
  display: flex;
  align-items: center;
  gap: 0.5rem;
  pointer-events: none;
}

.plan-bar.top { top: 0.75rem; }
.plan-bar.bottom { bottom: 0.75rem; }
.plan-bar button { pointer-events: auto; }

#verdict {
  display: flex;
  align-items: center;
  gap: 0.45rem;
  margin: 0;
  padding: 0.45rem 0.9rem 0.45rem 0.7rem;
  border-radius: 1.2rem;
  background: #be123c;
  color: white;
  font-weight: 600;
  font-variant-numeric: tabular-nums;
  line-height: 1.3;
  box-shadow: 0 2px 8px #0003;
}

#verdict.fits { background: #1d6b35; }
#verdict svg { flex: none; }

.zoom-buttons { display: flex; gap: 0.25rem; margin-inline-start: auto; }
.zoom-buttons button, .raised { background: var(--background); box-shadow: 0 1px 4px #0003; }
.raised { flex: none; margin-inline-start: auto; }

.hint {
  margin: 0;
  padding: 0.3rem 0.7rem;
  border-radius: var(--radius);
  background: color-mix(in srgb, var(--paper) 85%, transparent);
  color: var(--muted-foreground);
}

.start-mark { fill: none; stroke: white; stroke-width: 4; }
.break-mark { fill: none; stroke: #7dffa8; stroke-width: 3; }
.zone { fill: none; stroke: var(--zone); opacity: 0.85; }
.zone.faded { opacity: 0.2; }
.zone-color-1 { --zone: #2563c9; }
.zone-color-2 { --zone: #e9a516; }
.zone-color-0 { --zone: #7c3aad; }
.zone-mark { stroke: white; stroke-width: 1.5; }
