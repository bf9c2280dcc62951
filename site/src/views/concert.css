.concert { display: flex; flex: 1; flex-direction: column; gap: 0.9rem }

/* There's more to read between goes, and the stage makes room for it. */
.concert:not(.playing) { --least-air: 0rem }

.conductor { display: grid; align-content: start; justify-items: center; gap: 0.5rem; min-height: 4.5rem; text-align: center }
h2 { font-size: clamp(1.45rem, 4vw, 2rem); line-height: 1.2 }
.next-go { display: flex; align-items: center; gap: 0.75rem; color: var(--gold); text-align: start }
.next-go button { flex: none }
.timing { padding-block: 0.25rem }
.unseen { position: absolute; clip-path: inset(50%) }

.progress { display: flex; flex-wrap: wrap; align-items: center; justify-content: center; gap: 0.3rem; margin: 0; padding: 0; list-style: none }

.progress li {
  display: flex;
  align-items: center;
  justify-content: center;
  gap: 0.25rem;
  min-width: 1.5rem;
  height: 1.5rem;
  border: 1px solid var(--edge);
  border-radius: 1rem;
  color: var(--dim);
  font-size: 0.75rem;
}

.progress .done { background: var(--edge) }
.progress [aria-current] { padding-inline: 0.6rem; border-color: var(--moonlight); color: white }
i { width: 0.4rem; height: 0.4rem; border-radius: 50%; background: var(--edge) }
i.lit { background: var(--moonlight) }

@media (width < 36rem) {
  .conductor { min-height: 5.4rem }
  .conductor p { font-size: 0.875rem }
  .progress { gap: 0.1rem }
  .progress li { gap: 0.15rem }
  .progress li:not([aria-current]) { min-width: 1.1rem; height: 1.1rem; font-size: 0.6rem }
}

@media (height < 32rem) and (orientation: landscape) {
  .concert { gap: 0.5rem }
  .conductor { gap: 0.2rem; min-height: 3.3rem }
  .conductor p { font-size: 0.8rem }
  h2 { font-size: 1.3rem }
}
