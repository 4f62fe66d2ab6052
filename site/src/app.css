/* The peacock's row keeps its eyes 20px across. If the card leaves less, the page scrolls. */
.workshop {
  --screen: clamp(640px, 100dvh, 1000px);
  display: grid;
  grid-template:
    "header header" auto
    "stage order" auto
    "stage controls" auto
    "stage painting" minmax(280px, 1fr)
    / minmax(0, 1fr) 390px;
  gap: 14px 22px;
  max-width: 1320px;
  min-height: var(--screen);
  margin: auto;
  padding: 14px 24px 22px;
}

header { grid-area: header; display: flex; align-items: center; gap: 4px; }
h1 { margin: 0 auto 0 0; color: var(--paper); font-size: 1.8rem; font-weight: 400; }
h1 em { color: #86a2ff; }

.stage {
  grid-area: stage;
  display: grid;
  grid-template: minmax(0, 1fr) auto / minmax(0, 1fr);
  min-height: 0;
  overflow: hidden;
  border-radius: 14px;
  background: radial-gradient(ellipse at 55% 40%, #4a3826, #251c15 75%);
}

/* It's below the drawing, and has room for a verdict, so that the heap stays put when one comes. */
.ledge { display: grid; align-content: center; z-index: 1; min-height: 4.8em; background: #33200f; }

.caption { margin: 0; padding: 0 12px; color: var(--paper); line-height: 1.2; text-align: center; }
.caption:not(:empty) { padding-block: 6px; }

.order, .verdict { border-radius: 10px; background: var(--paper); color: var(--ink); }

.order { grid-area: order; padding: 16px 20px; }
.order h2 { margin: 0 0 4px; color: var(--lapis); font-size: 1.55rem; overflow-wrap: anywhere; white-space: pre-wrap; }
.eyebrow, dt { margin: 0; color: var(--faded-ink); font-size: 0.75rem; letter-spacing: 0.12em; text-transform: uppercase; }
.note { min-height: 4.05em; margin: 0; line-height: 1.35; }
dl { display: flex; gap: 28px; margin: 10px 0 0; padding-top: 8px; border-top: 1px solid #d6c7a4; }
dl div { display: flex; align-items: baseline; gap: 8px; }
dd { margin: 0; font-size: 1.5rem; font-weight: 700; font-variant-numeric: lining-nums; }

.errands { flex-wrap: wrap; margin-top: 10px; }
.controls { grid-area: controls; }
.errands, .controls { display: flex; gap: 8px; }
.errands :global(button), .controls button { flex: 1 1 auto; min-height: 44px; }

.ending { display: flex; justify-content: center; }

.verdict {
  display: flex;
  align-items: center;
  gap: 24px;
  margin: 6px;
  padding: 4px 10px 4px 20px;
  border: 3px solid #c8553a;
  animation: arrive 250ms ease-out;
}

@keyframes arrive { from { opacity: 0; translate: 0 12px; } }

.verdict.won { border-color: #d9a52c; }
.verdict h3 { margin: 0; color: inherit; font-size: 1.35rem; }
.verdict p { margin: 0; }
.verdict button { flex: none; min-height: 44px; }

@media (width > 860px) {
  /* The header and the margins take 83px. The mortar has the rest, and stays as the page scrolls. */
  .stage { position: sticky; top: 14px; height: calc(var(--screen) - 83px); }
  .workshop > :global(figure) { contain: size; }

  /* A link's title may have any number of lines, which mustn't push the controls out of sight. */
  .made h2 { max-height: 4.2lh; overflow-y: auto; line-height: 1.25; }
}

@media (max-width: 860px) {
  .workshop {
    grid-template: "header" "order" "stage" "controls" "painting" / minmax(0, 1fr);
    gap: 10px;
    min-height: 640px;
    padding: 8px 8px 20px;
  }

  h1 { font-size: 1.25rem; }
  header button:not(.icon) { padding-inline: 10px; }
  .ledge { min-height: 3.9em; }
  .caption { font-size: 0.88rem; }

  /* The header, the order's card and a verdict need about 330px of the first screen. */
  .workshop { --taken: 330px; }
  .workshop:has(.made :global(.shown-link)) { --taken: 380px; }
  .drawing :global(svg) { height: auto; max-height: max(min(62dvh, 100dvh - var(--taken)), 330px); }
  .order { padding: 10px 14px 6px; }
  .order h2 { font-size: 1.25rem; }
  .note { min-height: 0; font-size: 0.92rem; }

  /* A made order's title may take three lines. */
  .made h2 { font-size: 1.1rem; }
  .made .note { display: none; }

  dl { margin-top: 6px; padding-top: 2px; }
  dd { font-size: 1.2rem; }
  .errands { margin: 2px 0 4px; }
  .verdict { gap: 12px; padding: 4px 8px 4px 12px; font-size: 0.9rem; }
  .verdict h3 { font-size: 1.1rem; }
}
