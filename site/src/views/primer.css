.primer {
  display: grid;
  grid-template-columns: repeat(4, minmax(0, 1fr));
  gap: 0.75rem;
  margin: 0;
  padding: 0;
  list-style: none;
}

button {
  display: flex;
  flex-direction: column;
  align-items: start;
  justify-content: start;
  gap: 0.3rem;
  width: 100%;
  height: 100%;
  padding: 0.8rem;
  text-align: start;
  white-space: normal;
}

button[aria-pressed="true"] { border-color: var(--moonlight) }
strong { display: flex; align-items: center; gap: 0.4rem }
small { font-size: 0.8rem; font-weight: 400 }

.outline { width: 100%; height: auto; margin-bottom: 0.3rem }
.arrow { fill: none; stroke: var(--dim); stroke-linecap: round }
circle { fill: var(--moonlight) }
.yours { fill: none; stroke: var(--gold); stroke-width: 2 }
.now { stroke: white; stroke-width: 4 }
.now.yours { stroke: var(--gold) }

@media (width < 50rem) {
  .primer { grid-template-columns: repeat(2, minmax(0, 1fr)); gap: 0.5rem }
  strong { font-size: 0.82rem }
}
