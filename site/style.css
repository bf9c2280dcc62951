@import "stet/look";
@import "./staged.css";

@palette { color: #f3c45c }

/* The page is a chapel at night, whatever the device prefers. */
:root {
  --night: #120f22;
  --panel: #1d1935;
  --edge: #3a3360;
  --cream: #f6efdf;
  --dim: #b7afcf;
  --gold: #f3c45c;
  --moonlight: #bcd7ff;
  --font-heading: "Iowan Old Style", "Palatino Linotype", Palatino, Georgia, serif;
  --font-size: 1rem;
  --radius: 12px;
  color-scheme: dark;
}

html, body, main.dark {
  background: var(--night);
  color: var(--cream);
}

main {
  display: flex;
  flex-direction: column;
  gap: 1.25rem;
  max-width: 68rem;
  margin-inline: auto;
  padding: 1rem clamp(0.6rem, 3vw, 2rem) 1.5rem;
}

h1, h2, h3, p { margin: 0 }
h1, h2, h3 { font-family: var(--font-heading); font-weight: 500; letter-spacing: 0 }
[tabindex="-1"]:focus { outline: none }
.muted { color: var(--dim) }
.headline { font-size: clamp(1.45rem, 4vw, 2rem); line-height: 1.2 }
.choices { display: flex; flex-wrap: wrap; justify-content: center; gap: 0.5rem }
.toast { background: var(--panel) }

button, .button {
  border: 1px solid var(--edge);
  background: var(--panel);
  color: var(--cream);
}

:is(button, .button):hover { border-color: var(--gold) }

:is(button, .button).primary {
  border-color: transparent;
  background: linear-gradient(#ffdc85, #e5ab3c);
  color: #2a1a03;
  font-weight: 600;
}

/* Each pattern has its own ink in the score. */
.by-repeat { --pattern: #66708a }
.by-climb { --pattern: #14776b }
.by-leap { --pattern: #1f5fbf }
.by-flip { --pattern: #8e3fa8 }
