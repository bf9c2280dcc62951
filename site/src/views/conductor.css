.conductor { display: grid; align-content: start; justify-items: center; gap: 0.5rem; text-align: center }
.unseen { position: absolute; clip-path: inset(50%) }

.progress { display: flex; flex-wrap: wrap; align-items: center; justify-content: center; gap: 0.3rem; margin: 0; padding: 0; list-style: none }

.progress li {
  display: flex;
  align-items: center;
  justify-content: center;
  gap: 0.25rem;
  min-width: 1.5rem;
  height: 1.5rem;
  border: 1px solid var(--edge);
  border-radius: 1rem;
  color: var(--dim);
  font-size: 0.75rem;
}

.progress .done { background: var(--edge) }
.progress [aria-current] { padding-inline: 0.6rem; border-color: var(--moonlight); color: white }
i { width: 0.4rem; height: 0.4rem; border-radius: 50%; background: var(--edge) }
i.lit { background: var(--moonlight) }

@media (width < 36rem) {
  .conductor :global(p) { font-size: 0.875rem }
  .progress { gap: 0.1rem }
  .progress li { gap: 0.15rem }
  .progress li:not([aria-current]) { min-width: 1.1rem; height: 1.1rem; font-size: 0.6rem }
}
