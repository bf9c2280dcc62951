.result { display: grid; justify-items: center; gap: 0.4rem; text-align: center }
.award { font-size: 2.6rem; line-height: 1 }
.choices { margin-top: 0.6rem }
.choices button { min-height: 2.6rem; padding-inline: 1.1rem }

.desk {
  position: sticky;
  bottom: 0.75rem;
  display: flex;
  align-self: center;
  gap: 0.4rem;
  padding: 0.4rem;
  border-radius: 2rem;
  background: var(--night);
  box-shadow: 0 0.3rem 1.5rem #0006;
}

.desk button { min-width: 10rem; border-radius: 2rem; font-size: 1.05rem }
