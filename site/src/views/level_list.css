.levels {
  display: grid;
  grid-template-columns: repeat(auto-fill, minmax(min(19rem, 100%), 1fr));
  gap: 0.75rem;
  margin: 0;
  padding: 0;
  list-style: none;
}

button {
  display: grid;
  grid-template-columns: auto 1fr auto;
  gap: 0.1rem 0.8rem;
  width: 100%;
  height: 100%;
  padding: 0.8rem 1rem;
  text-align: start;
  white-space: normal;
}

.suggested { border-color: #f3c45c99 }
.numeral { grid-row: span 2; color: var(--gold); font: 2rem var(--font-heading) }
strong { font: 1.15rem var(--font-heading) }
small { grid-column: span 2; font-size: 0.8rem; font-weight: 400 }
