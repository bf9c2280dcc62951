.ways { display: flex; flex-wrap: wrap; justify-content: space-between; gap: 0.4rem }
button { min-height: 2.6rem }

.checklist { display: flex; flex-wrap: wrap; justify-content: center; gap: 0.3rem; margin: 0; padding: 0; list-style: none }
.checklist li { min-width: 1.5rem; padding-inline: 0.45rem; border: 1px solid var(--edge); border-radius: 1rem; color: var(--dim); font-size: 0.75rem; line-height: 1.4rem }
.checklist .learned { border-color: var(--gold); color: var(--gold) }
.checklist [aria-current] { border-color: var(--moonlight); color: white }

.scene { display: flex; flex: 1; flex-direction: column; max-height: 42rem }

@media (width < 36rem) {
  main :global(.conductor) { min-height: 6.2rem }
  .ways button { font-size: 0.875rem }
}

/* A short window has to hold all this and the drilled phrase, even with two rows of phrases. */
@media (height < 40rem) and (orientation: landscape) {
  button { min-height: 2.2rem }
  main :global(.conductor) { gap: 0.2rem; min-height: 0 }
  main :global(.conductor p) { font-size: 0.8rem }
  main :global(.headline) { font-size: 1.3rem }
  .checklist { gap: 0.2rem }
  .checklist li { padding-inline: 0.35rem; font-size: 0.7rem; line-height: 1.1rem }
}

/* Where the bell is at the side, these buttons go above it. */
@media (height < 32rem) and (orientation: landscape) {
  main { --above-bell: 5.5rem }
  .ways { position: fixed; inset: 0.5rem 0.75rem auto auto; display: grid; grid-template-columns: 8rem }
  .ways button { padding-inline: 0; font-size: 0.875rem }
}
