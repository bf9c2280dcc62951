/* The window alone decides where the bell is, so that it's never moved from under a finger. */
.controls {
  position: sticky;
  bottom: 0;
  display: grid;
  grid-template: 4rem / min(100%, 24rem);
  justify-content: center;
  gap: 0.7rem;
  margin-top: auto;
  padding-block: 0.5rem 1rem;
  background: var(--night);
  text-align: center;
}

@media (hover: none) {
  small { display: none }
}

/* On a phone that's held sideways, the bell goes beside the rest. */
@media (height < 32rem) and (orientation: landscape) {
  .controls { position: fixed; inset: 0.5rem 0.75rem 0.5rem auto; grid-template: 1fr / 8rem; margin: var(--above-bell, 0) 0 0; padding: 0 }
  small { display: none }
  .controls :global(button) { flex-direction: column; white-space: normal }
}
