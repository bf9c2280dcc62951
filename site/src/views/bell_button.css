button {
  min-height: 3rem;
  padding-inline: 1.5rem;
  border-radius: 2rem;
  font-size: 1.05rem;
  touch-action: none;
  user-select: none;
}

button:active { filter: brightness(1.15) }
