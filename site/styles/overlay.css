/* What is drawn over the ground: words, pegs and handles. */
.plan text {
  fill: var(--words, white);
  stroke: var(--halo, #2c4f27);
  stroke-width: 3px;
  stroke-linejoin: round;
  paint-order: stroke;
  font-size: 13px;
  font-weight: 600;
  font-variant-numeric: tabular-nums;
  text-anchor: middle;
  dominant-baseline: central;
  pointer-events: none;
}

.rule { stroke: #fffd; stroke-dasharray: 2 4; pointer-events: none; }

.peg { --words: var(--ink); --halo: none; pointer-events: none; }
.peg circle { stroke: var(--ink); stroke-width: 1.5; }
.peg.a circle { fill: var(--tape-a); }
.peg.b circle { fill: var(--tape-b); }

.area { fill: transparent; cursor: grab; }
.area:hover { fill: #fff2; }
.stalk { stroke: var(--fence); stroke-width: 1.5; }

.handle { color: var(--ink); cursor: grab; outline: none; }
.touch-area { fill: transparent; }
.knob { fill: white; stroke: var(--ink); stroke-width: 1.5; }
.handle:hover .knob { fill: #ffe9b8; }
.handle:focus-visible .touch-area { fill: #fff6; stroke: #1d4ed8; stroke-width: 3; }

.corner { --words: var(--ink); --halo: none; }
.leader { stroke: var(--fence); stroke-width: 1.2; }
.spot circle { fill: white; stroke: var(--ink); stroke-width: 1.2; }
.add { cursor: copy; }
.add .knob { fill: var(--fence); stroke: none; }
.add path { stroke: var(--paper); stroke-width: 1.8; }
.add:hover .knob { fill: var(--track); }
.fence-length { --words: var(--fence); --halo: var(--paper); }

.drawing { cursor: crosshair; }
.drawing #ground { opacity: 0.22; }
.aiming .fence { stroke-dasharray: 2 6; }
.closes .knob { fill: var(--tape-a); }

.tape { stroke-width: 2.5; stroke-linecap: round; filter: drop-shadow(0 1px 1px #0007); }
.tape.a { stroke: var(--tape-a); }
.tape.b { stroke: var(--tape-b); }
.tapes .a { --words: var(--tape-a); --halo: var(--ink); }
.tapes .b { --words: var(--tape-b); --halo: var(--ink); }
.tape-end circle { fill: white; stroke: var(--ink); stroke-width: 2; }

.runner { --words: var(--ink); --halo: none; }
.runner circle { fill: var(--tape-a); stroke: var(--ink); stroke-width: 1.2; }
#plan .runner text { font-size: 10px; }
#plan .race-clock text { font-size: 26px; }
