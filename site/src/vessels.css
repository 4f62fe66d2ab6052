.funnel { fill: url(#brass); stroke: #6b4d16; stroke-width: 1.5; stroke-linejoin: round; }
.mesh { fill: #2b1d0c; stroke: #6b4d16; stroke-width: 1.5; }
.wire { stroke: #e7c56e; stroke-width: 2.5; }
.sieve text { fill: #2b1d0c; font-size: 23px; }

.glass { fill: #cfe0f0; fill-opacity: 0.12; }
.edge, .tick, .glint { fill: none; stroke: #d8e4ee; stroke-linecap: round; }
.edge { stroke-width: 2.5; stroke-opacity: 0.75; }
.tick { stroke-width: 2; stroke-opacity: 0.6; }
.glint { stroke-width: 4; stroke-opacity: 0.3; }
.lip { fill: #b4c2cd; }
.powder { fill: url(#ultramarine); transition: translate 0.35s ease-out; }
.dust { fill: #b9c8ee; }
.jar.full:not(.spoiled) { filter: drop-shadow(0 0 12px #4a72ff); }
.jar.spoiled .powder { fill: #565d70; }
.jar.spoiled .edge { stroke: var(--alarm); stroke-opacity: 1; }

.tag > rect { fill: var(--paper); }
.tag.full > rect { fill: var(--gold); }
.tag.spoiled > rect { fill: var(--alarm); }
.count { fill: var(--ink); font-size: 22px; }

.staves { fill: #7d5633; stroke: #3c2713; stroke-width: 2; stroke-linejoin: round; }
.seams { stroke: #3c2713; stroke-width: 1.5; opacity: 0.6; }
.hoops { stroke: #3d3b3a; stroke-width: 6; }
.pail > text { fill: #e4cfa9; font-size: 21px; font-style: italic; font-weight: 400; }
