/* How a tune or a run fits the window, and where its bell goes. Every rule that depends on the
   window's height is here, since all of a screen's parts share that height with the bell. */

/* The screen fills the window, and its stage takes the room that's left over. */
main.staged { gap: 0.75rem; min-height: 100dvh; padding-bottom: 0 }
.staged :is(.concert, .scene) { display: flex; flex: 1; flex-direction: column }
.staged .concert { gap: 0.9rem }
.staged .air { min-height: 2rem }

/* There's more to read between goes, and the stage makes room for it. */
.staged .concert:not(.playing) .air { min-height: 0 }

/* In a very tall window, a tune's bell stays near the stage, and a run's stage stops growing. */
main.staged.tune { min-height: min(100dvh, 59rem) }
.drill .scene { max-height: 42rem }

/* The conductor keeps some room, so that the stage stays still as the words change. */
.tune .conductor { min-height: 4.5rem }

@media (width < 36rem) {
  .tune .conductor { min-height: 5.4rem }
  .drill .conductor { min-height: 6.2rem }
}

/* The window alone decides where the bell is, so that it's never moved from under a finger. */
.controls {
  position: sticky;
  bottom: 0;
  display: grid;
  grid-template: 4rem / min(100%, 24rem);
  justify-content: center;
  gap: 0.7rem;
  margin-top: auto;
  padding-block: 0.5rem 1rem;
  background: var(--night);
  text-align: center;
}

/* A scrollbar that came and went would push the bell sideways. */
html:has(main.staged) { overflow-y: scroll }

@media (hover: none) {
  .controls small { display: none }
}

/* In a short window the ringers are at most 42rem across, to leave air for the lights. */
@media (height < 40rem) {
  .staged .stage { padding-inline: max(2%, (100% - 42rem) / 2) }
}

/* If it's wide too, a drill has to fit in all its words, two rows of phrases and the drilled one. */
@media (height < 40rem) and (orientation: landscape) {
  main.drill { --button-height: 2.2rem }
  .drill :is(.ways, .choices) button { min-height: var(--button-height) }
  .drill .conductor { gap: 0.2rem; min-height: 0 }
  .drill .conductor p { font-size: 0.8rem }
  .drill .headline { font-size: 1.3rem }
  .drill .checklist { gap: 0.2rem }
  .drill .checklist li { padding-inline: 0.35rem; font-size: 0.7rem; line-height: 1.1rem }

  /* There's no room for a tall staff, or for a title that the result has just said. */
  .drill .run { padding-top: 0.25rem }
  .drill .run h3 { position: absolute; clip-path: inset(50%) }
  .drill .run .staff { max-width: 26rem }
}

/* On a phone that's held sideways, the bell goes in a column beside the rest. */
@media (height < 32rem) and (orientation: landscape) {
  main.staged {
    --bell-width: 8rem;
    --beside-bell: 0.75rem;
    --end-margin: 0.5rem;
    gap: 0.4rem;
    padding-block: var(--end-margin);
    padding-inline-end: calc(var(--bell-width) + 2 * var(--beside-bell));
  }

  .controls {
    position: fixed;
    inset: var(--end-margin) var(--beside-bell) var(--end-margin) auto;
    grid-template: 1fr / var(--bell-width);
    margin: 0;
    padding: 0;
  }

  .controls small { display: none }
  .controls button { flex-direction: column; white-space: normal }

  .tune .concert { gap: 0.5rem }
  .tune .conductor { gap: 0.2rem; min-height: 3.3rem }
  .tune .conductor p { font-size: 0.8rem }
  .tune .concert .headline { font-size: 1.3rem }

  /* A drill's two buttons go at the top of that column. The bell starts below both of them, and
     1.1rem of gaps, even while only one is showing. */
  .drill .ways {
    position: fixed;
    inset: var(--end-margin) var(--beside-bell) auto auto;
    display: grid;
    grid-template-columns: var(--bell-width);
  }

  .drill .ways button { padding-inline: 0; font-size: 0.875rem }
  .drill .controls { margin-top: calc(2 * var(--button-height) + 1.1rem) }

  /* A staff that's beside its caption would be too small to read in what's left. */
  @media (width < 58rem) {
    .drill .run li { grid-template: "numeral caption" "numeral staff" / 1.6rem minmax(0, 1fr) }
  }
}
