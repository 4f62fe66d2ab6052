.my-orders { width: min(32rem, 94vw); max-width: none; }
h2 { color: #86a2ff; outline: none; }
button { min-height: 44px; }
.plain { display: grid; flex: 1; min-width: 0; text-align: start; }
strong { color: var(--gold); overflow-wrap: anywhere; white-space: pre-wrap; }
