header { display: grid; justify-items: center; gap: 0.5rem; padding-top: 0.75rem; text-align: center }
h1 { color: var(--gold); font-size: clamp(2.1rem, 6vw, 3.4rem); line-height: 1.1 }
header p { max-width: 42rem; text-wrap: balance }

section { display: grid; gap: 0.75rem }
h2 { font-size: 1.4rem }

.start { display: flex; flex-wrap: wrap; justify-content: center; gap: 0.75rem }
.start button { min-height: 3rem; padding-inline: 1.5rem; border-radius: 2rem; font-size: 1.05rem }

@media (width < 28rem) {
  .start { gap: 0.5rem }
  .start button, div.start :global(button) { padding-inline: 1rem; font-size: 0.95rem }
}
