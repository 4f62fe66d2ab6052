/* Only the desk scrolls, so that what the editor says of a draft is always in sight. */
.editor {
  display: grid;
  grid-template: auto minmax(0, 1fr) auto / minmax(0, 1fr);
  gap: 10px;
  width: min(58rem, 96vw);
  max-width: none;
  height: min(44rem, 96dvh);
  max-height: none;
  padding: 14px 20px;
}

.editor > * { margin: 0; }
header { display: flex; align-items: center; gap: 4px; }
header .icon { min-width: 44px; margin: 0; }
h2 { margin: 0 auto 0 0; color: #86a2ff; outline: none; }
h3 { margin: 0; }
button, input { min-height: 44px; }

.desk {
  display: grid;
  grid-template: auto minmax(min-content, 1fr) / minmax(0, 1fr) 20rem;
  gap: 12px 20px;
  padding: 3px;
  overflow-y: auto;
}

.naming { grid-column: 1 / -1; display: flex; flex-wrap: wrap; align-items: end; gap: 8px; }
.naming label { flex: 1; min-width: 0; }

/* The offer never moves "Copy the open order", so a second tap on that can't land on it. */
.naming > button { order: 1; }

.column { display: grid; align-content: start; gap: 8px; outline: none; }
.pair { display: flex; gap: 8px; }
.pair button { flex: 1 1 auto; }

footer { display: flex; flex-wrap: wrap; align-items: center; gap: 8px; }
.appraisal { flex: 1 1 14rem; margin: 0; color: var(--alarm); line-height: 1.25; }
.playable { color: var(--gold); font-size: 1.3rem; font-weight: 700; }

@media (max-width: 700px) {
  .editor { width: 100vw; height: 100dvh; padding: 6px 8px 8px; border-radius: 0; font-size: 0.92rem; }
  h2 { font-size: 1.15rem; }
  .desk { grid-template: none / minmax(0, 1fr); grid-auto-rows: max-content; }
  .offer { flex-basis: 100%; order: 2; }
  .appraisal { flex-basis: 100%; text-align: center; }
  footer > :global(button) { flex: 1; }
}
