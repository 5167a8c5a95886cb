.result { outline: none; font-size: 0.92rem; }
ul { display: grid; gap: 0.2rem; margin: 0; padding: 0; list-style: none; }
li { margin: 0; }
.stars li { display: flex; align-items: center; gap: 0.5rem; color: #7b6f55; }
.stars :global(svg) { flex: none; width: 1.4rem; height: 1.4rem; }
.stars .earned { color: var(--ink); font-weight: 700; }
.earned :global(svg) { fill: var(--yellow); color: #b37b00; animation: shine 0.7s backwards; }
.earned:nth-child(2) :global(svg) { animation-delay: 0.2s; }
.earned:nth-child(3) :global(svg) { animation-delay: 0.4s; }

@keyframes shine {
  from { scale: 0; rotate: -120deg; }
  60% { scale: 1.5; }
}

.row { --gap: 0.5rem; }
.row button { flex: 1; }
.solution { margin: 0; padding: 0; border: 0; font-size: 0.85rem; }
.solution summary { padding: 0; }
.solution ol { margin: 0.4rem 0 0; padding-left: 1.4rem; }
