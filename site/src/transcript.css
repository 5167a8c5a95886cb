.transcript { display: grid; gap: 0.4rem; margin: 0; padding: 0; list-style: none; font-size: 0.88rem; }

li {
  display: grid;
  grid-template-columns: auto 1fr auto;
  gap: 0.05rem 0.6rem;
  margin: 0;
  padding: 0.5rem 0.7rem;
  border-radius: 14px;
  background: #ffffff10;

  & > :global(:first-child) { grid-row: span 2; align-self: center; }
}

p { margin: 0; line-height: 1.35; }
.turn { animation: arrive 0.3s; }
.hushed { background: #8f6fff38; outline: 2px dashed #b7a3ff; outline-offset: -2px; }
.hushed .answer { font-style: italic; }
.question { grid-column: 2 / -1; color: #c9d1e6; }
.answer { color: #ffb3a8; font-weight: 700; }
.yes { color: #9be8a8; }
.sight { color: var(--yellow); }
.narrowed { align-self: end; color: #a9b3cd; font-size: 0.78rem; }
.why { grid-column: 2 / -1; color: #ffe9a8; font-style: italic; }
.eye { display: grid; place-items: center; width: 1.75rem; height: 1.75rem; color: var(--yellow); }
.opening p { align-self: center; grid-area: 1 / 2 / 3 / -1; color: #c9d1e6; }

.whispered {
  display: inline-flex;
  align-items: center;
  gap: 0.2rem;
  padding: 0 0.45rem;
  border-radius: 1rem;
  background: var(--whisper-ink);
  box-shadow: 0 0 0 1px #b7a3ff;
  color: #fff;
  font-size: 0.75rem;
  font-weight: 700;
  vertical-align: bottom;
}

@keyframes arrive {
  from { opacity: 0; translate: 0 -0.5rem; }
}
