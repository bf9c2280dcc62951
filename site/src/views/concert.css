.concert { display: flex; flex: 1; flex-direction: column; gap: 0.9rem }

/* There's more to read between goes, and the stage makes room for it. */
.concert:not(.playing) { --least-air: 0rem }

.concert :global(.conductor) { min-height: 4.5rem }
.next-go { display: flex; align-items: center; gap: 0.75rem; color: var(--gold); text-align: start }
.next-go button { flex: none }
.timing { padding-block: 0.25rem }

@media (width < 36rem) {
  .concert :global(.conductor) { min-height: 5.4rem }
}

@media (height < 32rem) and (orientation: landscape) {
  .concert { gap: 0.5rem }
  .concert :global(.conductor) { gap: 0.2rem; min-height: 3.3rem }
  .concert :global(.conductor p) { font-size: 0.8rem }
  .concert :global(h2) { font-size: 1.3rem }
}
