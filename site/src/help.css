.help { width: min(36rem, 94vw); max-width: none; }
h2 { color: #86a2ff; outline: none; }
strong { color: var(--gold); }
.rule { display: grid; gap: 8px; }
.rule p { margin: 0; }
svg { width: 100%; max-height: 96px; padding: 6px 0; border-radius: 8px; background: var(--paper); }
.arrow { fill: none; stroke: #a5762a; stroke-width: 4; stroke-linecap: round; stroke-linejoin: round; }
