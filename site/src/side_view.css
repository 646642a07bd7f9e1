path { vector-effect: non-scaling-stroke; }
text { fill: var(--ink); font-size: 13px; }
.water { fill: var(--shallows); }
.seabed { fill: var(--land); stroke: var(--coast); }
.tide-line { stroke: var(--ink); stroke-dasharray: 5 4; opacity: 0.45; }
.chain, .anchor, .rigging { fill: none; stroke: var(--ink); stroke-linecap: round; }
.chain { stroke-width: 2.5; stroke-dasharray: 2 4; }
.chain.out { stroke: var(--out); }
.anchor { stroke-width: 3; }
.keel { fill: var(--ink); }

.hull {
  fill: var(--card);
  stroke: var(--ink);
  stroke-width: 1.5;
  stroke-linejoin: round;
}

.note { font-size: 14px; font-weight: 700; }
.note.end { text-anchor: end; }
.note.out { fill: var(--out); }
