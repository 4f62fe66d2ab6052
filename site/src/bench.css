/* The benchtop runs out to the edges of the stage, which clips it. */
svg { display: block; width: 100%; height: 100%; overflow: visible; user-select: none; }

.benchtop { fill: #4a2f1b; }
.bench-edge { fill: #7a5231; }
.leg { fill: #5d3c22; stroke: #2a190c; stroke-width: 2; }
.hollow { fill: url(#hollow); }
.wall { fill: url(#porphyry); stroke: #351a15; stroke-width: 2.5; stroke-linejoin: round; }
.spotlight { fill: #f2bf49; opacity: 0.45; }
.gain rect { fill: var(--paper); }
.gain.grit rect { fill: var(--alarm); }
.gain text { fill: var(--ink); font-size: 20px; }

.pestle { cursor: pointer; outline: none; touch-action: manipulation; -webkit-tap-highlight-color: transparent; }
.reach { fill: transparent; stroke-width: 3; }
.shaft { fill: #e6d7b8; stroke: #6a573a; stroke-width: 2; }
.knob { fill: url(#brass); stroke: #6b4d16; stroke-width: 2; }
.pestle text { fill: var(--ink); font-size: 20px; }
.pestle:focus-visible .reach { stroke: #e09a1e; }
.pestle[aria-disabled="true"] { cursor: default; opacity: 1; }
.pestle[aria-disabled="true"] .ram:not(.striking) { filter: sepia(0.6) brightness(0.55); }
.ram { transition: translate 120ms; }
.pestle[aria-disabled="false"]:hover .ram { translate: -6px 0; }
.ram.striking { animation: strike 420ms ease-out; }

.advised .knob { stroke: #86a2ff; stroke-width: 4; filter: drop-shadow(0 0 8px #86a2ff); }
.advised .reach { stroke: #3f66ff; stroke-dasharray: 7 7; }

@keyframes strike { 25% { translate: 26px 0; } }
