.radio {
  position: relative;
  display: grid;
  gap: 0.55rem;
  margin-top: 1.1rem;
  padding: 0.85rem 0.85rem 1rem;
  border-radius: 26px;
  background: linear-gradient(160deg, #ffdb5e, #f9bd25);
  box-shadow: inset 0 -6px 0 #dd9a0c, inset 0 2px 0 #fff2b8, 0 12px 30px #0006;
  color: var(--ink);

  /* These are the aerial and the volume knob. */
  &::before, &::after { content: ""; position: absolute; bottom: 100%; border-radius: 7px 7px 0 0; }
  &::before { right: 2rem; width: 16px; height: 24px; background: #e5484d; }
  &::after {
    left: 2rem;
    width: 38px;
    height: 11px;
    background: repeating-linear-gradient(90deg, #6b7694 0 4px, #4a546e 4px 6px);
  }
}

.screen {
  display: grid;
  align-content: center;
  gap: 0.15rem;
  min-height: 5rem;
  padding: 0.4rem 0.75rem;
  border: 3px solid var(--ink);
  border-radius: 14px;
  background: #d6ecc0;
  box-shadow: inset 0 3px 6px #0003;
  color: #1f3316;

  & p { margin: 0; }
  &.hushed { border-style: dashed; background: var(--whisper); color: var(--whisper-ink); }
}

.line { font-size: 1.1rem; font-weight: 700; line-height: 1.25; }
.small { font-size: 0.82rem; }
.reply { display: flex; align-items: center; gap: 0.5rem; animation: crackle 0.6s steps(6); }

@keyframes crackle {
  0%, 40% { opacity: 0.15; filter: blur(3px); translate: 2px 0; }
  20%, 60% { opacity: 0.5; filter: blur(2px); translate: -2px 0; }
}

.keys {
  display: grid;
  grid-template-columns: repeat(5, minmax(0, 1fr));
  gap: 0.35rem;
  min-width: 0;
  margin: 0;
  padding: 0;
  border: 0;
  outline: none;

  & legend {
    margin-bottom: 0.2rem;
    padding: 0;
    color: inherit;
    font-size: 0.72rem;
    font-weight: 700;
    letter-spacing: 0.06em;
    text-transform: uppercase;
  }
}

.places { display: grid; grid-column: 1 / -1; grid-template-columns: repeat(4, minmax(0, 1fr)); gap: 0.35rem; margin-top: 0.1rem; }

.radio :global(.key), .ask, .minor {
  display: flex;
  align-items: center;
  justify-content: center;
  min-height: 2rem;
  border-radius: 10px;
  background: var(--paper);
  box-shadow: 0 3px 0 #c98b08;
  color: var(--ink);
  font-size: 0.8rem;
  font-weight: 700;
  cursor: pointer;
  transition: translate 0.08s, box-shadow 0.08s;

  &:focus-visible { outline: 3px solid #1d3f7a; outline-offset: 1px; }
  &:disabled { opacity: 0.45; cursor: default; }
  &:active:enabled, &[aria-pressed="true"] { box-shadow: none; translate: 0 3px; }
  &[aria-pressed="true"] { background: var(--ink); color: var(--paper); }
}

.radio :global(.key) { position: relative; flex-direction: column; padding: 0.25rem 0 0.15rem; }

/* It's beside the face, even on a narrow key. The dark backing shows it up on any key's color. */
.bulb {
  position: absolute;
  top: -3px;
  right: min(-2px, 50% - 1.875rem);
  width: 1rem;
  height: 1.5rem;
  border-radius: 0.5rem;
  background: radial-gradient(circle at 50% 38%, #b98a12, var(--ink) 0.55rem);
  color: #fff3a6;
  fill: #ffe433;
}

.whisper {
  display: flex;
  align-items: center;
  gap: 0.5rem;
  margin-bottom: -0.3rem;
  background: none;
  color: inherit;
  font-size: 0.8rem;

  & label { display: flex; flex: 1; align-items: center; gap: 0.5rem; min-height: 2.2rem; color: inherit; font-size: 0.9rem; font-weight: 700; }
  & input { background-color: #85702f; }
  & input:checked { background-color: var(--whisper-ink); }
  & input:focus-visible { outline: 3px solid #1d3f7a; outline-offset: 1px; }
}

.controls { display: flex; gap: 0.35rem; margin-top: 0.2rem; }
.ask, .minor { gap: 0.3rem; min-height: 2.6rem; padding: 0 0.65rem; }
.ask { flex: 1; background: #d3303a; box-shadow: 0 3px 0 #8f1c24; color: #fff; font-size: 1.05rem; }
.ask.hushed { background: var(--whisper-ink); box-shadow: 0 3px 0 #1f1445; }
.price { margin: 0; padding: 0.3rem 0.6rem; color: var(--muted-foreground); font-size: 0.8rem; }
