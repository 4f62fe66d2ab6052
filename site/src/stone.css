.blue { --body: #1c3aa9; --face: #2a4fd0; --edge: #0e1d5e; --fleck: #f5d273; --figure: #fff; }
.gray { --body: #8f8b85; --face: #aca8a1; --edge: #57534d; --fleck: #6f6b65; --figure: #24211d; }

.body { fill: var(--body); stroke: var(--edge); stroke-width: 2; stroke-linejoin: round; }
.face { fill: var(--face); }
.shade { fill: #000; opacity: 0.22; }
.shine { fill: #fff; opacity: 0.28; }
.fleck { fill: var(--fleck); }

text { fill: var(--figure); font-size: 27px; }
.split { font-size: 23px; letter-spacing: -0.5px; }
.crack { fill: none; stroke: #fff6dc; stroke-width: 2.5; stroke-linejoin: round; }
