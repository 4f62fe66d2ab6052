button { min-height: 44px; }
.shown-link { display: flex; flex: 1 1 100%; order: 1; align-items: center; gap: 8px; min-width: 0; }
input { flex: 1; width: 0; min-width: 0; color: inherit; }
