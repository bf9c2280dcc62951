.next-go { display: flex; align-items: center; gap: 0.75rem; color: var(--gold); text-align: start }
.next-go button { flex: none }
.timing { padding-block: 0.25rem }
