header { display: flex; align-items: center; justify-content: space-between; gap: 1rem }
hgroup { text-align: end }
h1 { color: var(--gold); font-size: 1.25rem; font-style: italic }
hgroup p { font-size: 0.8rem }
[role="alert"] { text-align: center }
