.stars { color: #776fa0; letter-spacing: 0.08em; line-height: 1; white-space: nowrap }
.earned { color: var(--gold); text-shadow: 0 0 0.5em #f3c45c80 }
