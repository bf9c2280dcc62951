.ways { display: flex; flex-wrap: wrap; justify-content: space-between; gap: 0.4rem }
button { min-height: 2.6rem }

.checklist { display: flex; flex-wrap: wrap; justify-content: center; gap: 0.3rem; margin: 0; padding: 0; list-style: none }
.checklist li { min-width: 1.5rem; padding-inline: 0.45rem; border: 1px solid var(--edge); border-radius: 1rem; color: var(--dim); font-size: 0.75rem; line-height: 1.4rem }
.checklist .learned { border-color: var(--gold); color: var(--gold) }
.checklist [aria-current] { border-color: var(--moonlight); color: white }

@media (width < 36rem) {
  .ways button { font-size: 0.875rem }
}
