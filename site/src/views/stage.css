.stage {
  --table-height: clamp(1.7rem, 4vw, 2.5rem);
  position: relative;
  display: flex;
  flex: 1;
  flex-direction: column;
  overflow: hidden;
  isolation: isolate;
  padding-inline: 2%;
  border: 1px solid var(--edge);
  border-radius: 20px;
  background: radial-gradient(80% 55% at 50% 100%, #5b3a4a, transparent), linear-gradient(#15122c, #241c42);
  user-select: none;
}

.windows {
  position: absolute;
  inset: 7% 5% 32%;
  display: flex;
  align-items: end;
  justify-content: space-around;
  opacity: 0.5;
}

.windows div {
  width: 11%;
  height: 84%;
  border: 3px solid #0e0b1e;
  border-radius: 50% 50% 3px 3px / 5rem 5rem 3px 3px;
  background:
    repeating-linear-gradient(58deg, #0e0b1e80 0 1px, transparent 1.5px 17px),
    repeating-linear-gradient(-58deg, #0e0b1e80 0 1px, transparent 1.5px 17px),
    linear-gradient(#2c3f82, #3a2c66);
}

.windows div:nth-child(3) { width: 14%; height: 100% }

.air { position: relative; flex: 1; min-height: 9rem }

.choir { position: relative; display: grid; grid-template-columns: repeat(12, minmax(0, 1fr)) }

/* This is the padded table that ringers stand behind. */
.choir::before {
  content: "";
  position: absolute;
  inset: auto -50% 0;
  height: var(--table-height);
  border-top: 2px solid #b98f45;
  background: linear-gradient(#20344f, #142036);
}

.place { position: relative }

.place span {
  display: block;
  color: var(--dim);
  font: clamp(0.8rem, 1.8vw, 1.1rem) / var(--table-height) var(--font-heading);
  text-align: center;
  white-space: nowrap;
}

.sounding span { color: white }
.yours span { color: var(--gold); font-weight: 700 }

/* A shaft of light falls on the empty place. */
.yours::before {
  content: "";
  position: absolute;
  inset: auto -8% var(--table-height);
  height: 40rem;
  background: linear-gradient(90deg, transparent, #ffc94d2b 30% 70%, transparent);
}
