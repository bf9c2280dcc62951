.sheet {
  --paper: #faf4e4;
  --faded-ink: #6a5f50;
  --red-ink: #b3261e;
  --bronze: #9a6a0c;
  padding: 1.5rem clamp(0.4rem, 2.5vw, 2rem);
  border-radius: 6px;
  background: var(--paper);
  box-shadow: inset 0 0 4rem #c9a86633;
  color: #29211c;
}

header { display: grid; gap: 0.5rem; margin-bottom: 1rem; text-align: center }
h3 { font-size: 1.8rem; font-style: italic }

.legend { display: flex; flex-wrap: wrap; justify-content: center; gap: 0.2rem 1.2rem; color: var(--faded-ink); font-size: 0.8rem }
.legend span { display: flex; align-items: center; gap: 0.35rem }
.legend i { width: 0.9rem; height: 0.9rem; border-radius: 50% }
.key-rung { border: 1px solid var(--bronze); background: var(--gold) }
.key-missed { border: 1.5px dashed var(--red-ink) }
.key-press { color: var(--bronze) }
.key-stray { color: var(--red-ink) }

ol { display: grid; grid-auto-rows: 1fr; margin: 0; padding: 0; list-style: none }
