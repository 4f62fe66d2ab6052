.my-orders { width: min(32rem, 94vw); max-width: none; }
header { display: flex; align-items: center; justify-content: space-between; gap: 8px; min-height: 44px; }
h2 { margin: 0; color: #86a2ff; outline: none; }
button { min-height: 44px; }
li { gap: 4px; padding-block: 4px; border: 0; }

.entry {
  display: grid;
  grid-template-columns: minmax(0, 1fr) auto;
  flex: 1;
  gap: 0 8px;
  min-width: 0;
  height: auto;
  padding: 8px 6px 8px 12px;
  text-align: start;
  white-space: normal;
}

.open { display: flex; align-items: center; color: #86a2ff; }
strong { grid-column: 1 / -1; color: var(--gold); overflow-wrap: anywhere; white-space: pre-wrap; }
