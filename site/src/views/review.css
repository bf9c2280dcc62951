.result { display: grid; justify-items: center; gap: 0.4rem; text-align: center }
.award { font-size: 2.6rem; line-height: 1 }
h2 { font-size: clamp(1.45rem, 4vw, 2rem); line-height: 1.2 }
.choices { display: flex; flex-wrap: wrap; justify-content: center; gap: 0.5rem; margin-top: 0.6rem }
.choices button { min-height: 2.6rem; padding-inline: 1.1rem }
