figure {
  grid-area: painting;
  display: grid;
  grid-template: minmax(0, 1fr) auto / minmax(0, 1fr);
  margin: 0;
  padding: 12px 12px 10px;
  border-radius: 10px;
  background: var(--paper);
  box-shadow: inset 0 0 0 5px var(--paper), inset 0 0 0 6px #c9b487;
}

figure.finished { background: radial-gradient(circle at 50% 62%, #fff3c4, #e6b94a 85%); }

svg { width: 100%; height: 100%; user-select: none; }
figcaption { margin: 0; color: var(--faded-ink); font-size: 0.92rem; font-style: italic; text-align: center; }
.finished figcaption { color: var(--ink); }
.ground { fill: none; stroke: #a98f5e; stroke-width: 1.5; }

.feather { cursor: pointer; }
[role="button"] { outline: none; }
.vane, .barbs, .halo { transition: fill 1.2s; }
.unfilled { --vane: #f6eeda; --line: #b59b6c; --barb: #d9c8a2; --halo: #ecdfc0; --eye: #fbf6e9; --figure: #6d5b41; }
.filled, .perfect { --vane: #2445c2; --line: #101f63; --barb: #6f8ff5; --halo: #2ba3a3; --eye: #101f63; --figure: #fff; }
.perfect { --halo: #f0c24f; --barb: #d9b95f; }

.vane { fill: var(--vane); stroke: var(--line); stroke-width: 1.3; }
.barbs { fill: none; stroke: var(--barb); }
.halo { fill: var(--halo); stroke: var(--line); }
.eye { fill: var(--eye); }
text { fill: var(--figure); font-size: 14px; }
.feather:hover .halo, :focus-visible .halo { stroke: #c8402a; stroke-width: 3; }
[aria-current="true"] { --eye: #c8402a; --figure: #fff; }

.bird { filter: drop-shadow(0 0 1px #fff6dc) drop-shadow(0 0 1px #fff6dc) drop-shadow(0 0 1px #fff6dc); pointer-events: none; stroke-linecap: round; stroke-linejoin: round; }
.legs { fill: none; stroke: #7a5a2c; stroke-width: 2.2; }
.wings { fill: #1f8585; stroke: #0e4545; stroke-width: 1.3; }
.breast { fill: #2f58e6; stroke: #101f63; stroke-width: 1.3; }
.beak { fill: #d9a52c; }
.scales { fill: none; stroke: #8fb4ff; stroke-width: 1.2; }
.crest { fill: none; stroke: #1f8585; stroke-width: 2.2; }
.gaze { fill: #101f63; stroke: #fff; stroke-width: 1.4; }
