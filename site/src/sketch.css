.sketch { display: grid; grid-template-rows: minmax(0, 1fr) auto; margin: 0; overflow: hidden; border-radius: 10px; background: #33200f; }
svg { width: 100%; height: 0; min-height: max(100%, 260px); background: #2f2419; user-select: none; }
figcaption { margin: 0; padding: 4px; color: var(--paper); text-align: center; }

.choice { cursor: pointer; outline: none; touch-action: manipulation; -webkit-tap-highlight-color: transparent; }
.frame { fill: transparent; stroke-width: 4; }
.choice:hover .frame { fill: #f2bf4918; }
.choice[aria-pressed="true"] .frame { stroke: #e09a1e; }
.choice:focus-visible .frame { stroke: #3f66ff; stroke-width: 6; }
.place { fill: var(--faded-ink); font-size: 26px; }
