.sheet {
  --paper: #faf4e4;
  --faded-ink: #6a5f50;
  --red-ink: #b3261e;
  --bronze: #9a6a0c;
  padding: 1.5rem clamp(0.4rem, 2.5vw, 2rem);
  border-radius: 6px;
  background: var(--paper);
  box-shadow: inset 0 0 4rem #c9a86633;
  color: #29211c;
}

header { display: grid; gap: 0.5rem; margin-bottom: 1rem; text-align: center }
h3 { font-size: 1.8rem; font-style: italic }

.legend { display: flex; flex-wrap: wrap; justify-content: center; gap: 0.2rem 1.2rem; color: var(--faded-ink); font-size: 0.8rem }
.legend span { display: flex; align-items: center; gap: 0.35rem }
.legend i { width: 0.9rem; height: 0.9rem; border-radius: 50% }
.key-rung { border: 1px solid var(--bronze); background: var(--gold) }
.key-missed { border: 1.5px dashed var(--red-ink) }
.key-press { color: var(--bronze) }
.key-stray { color: var(--red-ink) }
.key-source { width: 1.4rem; border-top: 2px dotted }

.phrases { --margin: clamp(2.4rem, 9vw, 6.5rem); position: relative }

ol {
  display: grid;
  grid-auto-rows: 1fr;
  margin: 0;
  padding: 0 0 0 calc(var(--margin) - 1rem);
  list-style: none;
}

.run { padding-top: 0.5rem }
.run ol { padding: 0 }
.run :is(h3, h4) { font: italic 500 1.15rem var(--font-heading); text-align: center }
.run h4 { margin: 1rem 0 0; padding-top: 0.75rem; border-top: 1px solid #cdbf9f }
.run .legend { margin-top: 0.5rem }

li {
  position: relative;
  display: grid;
  grid-template: "numeral caption staff play" / 2rem 13rem minmax(0, 1fr) auto;
  scroll-margin-block: 2rem 12rem;
  align-items: center;
  column-gap: 0.75rem;
}

.theme { --pattern: #6b5330 }

.numeral {
  grid-area: numeral;
  display: grid;
  place-items: center;
  aspect-ratio: 1;
  border: 2px solid var(--pattern);
  border-radius: 50%;
  background: var(--pattern);
  color: var(--paper);
  font-size: 0.85rem;
  font-weight: 700;
}

.theme .numeral { background: var(--paper); color: var(--pattern) }

.caption { grid-area: caption; display: grid; line-height: 1.3 }
.caption strong { color: var(--pattern); font-family: var(--font-heading) }
.caption small { color: var(--faded-ink); font-size: 0.78rem }
.staff { grid-area: staff }

li button {
  grid-area: play;
  width: 2.25rem;
  min-height: 2.25rem;
  padding: 0;
  border-color: #cdbf9f;
  border-radius: 50%;
  background: none;
  color: var(--pattern);
}

li button:is(:hover, [aria-pressed="true"]) { background: var(--pattern); color: var(--paper) }
li button:focus-visible { outline-color: var(--pattern) }

@media (width < 44rem) {
  li {
    grid-template: "numeral caption play" "numeral staff staff" / 1.6rem minmax(0, 1fr) auto;
    column-gap: 0.4rem;
    padding-block: 0.4rem;
  }

  .caption small { font-size: 0.7rem }
}
