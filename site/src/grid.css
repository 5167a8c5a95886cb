.grid { width: 100%; margin: 0; border: 0; border-collapse: collapse; table-layout: fixed; background: none; }
.grid tr { background: none; }
.grid th, .grid td { height: auto; padding: 0; border: 0; background: none; color: var(--ink); font-size: 0.8rem; font-weight: 700; }
.grid thead td { width: 3.9rem; }
.grid thead th { padding-bottom: 0.2rem; text-align: center; }
.grid thead :global(.portrait) { display: block; margin: 0 auto; }
.grid tbody th { vertical-align: middle; }
.grid tbody td { border: 1px solid #d9caa3; }
.grid td:focus-visible { position: relative; outline: 2px solid var(--ink); }

.square {
  display: grid;
  place-items: center;
  width: 100%;
  height: var(--row-height, 2.4rem);
  padding: 0;
  border-radius: 0;
  background: #fffdf6;
  opacity: 1;
  transition: background 0.5s;

  &:disabled { pointer-events: none; }
  &:enabled { cursor: pointer; }
  &:enabled:hover { box-shadow: inset 0 0 0 2px var(--child); }
  &[data-status="ruled out"] { background: #f0e6c9; color: #b3a27a; }
  &[data-status="crossed out"] { color: #c8323b; font-size: 1.3rem; }
  &[data-status="certain"] { background: color-mix(in srgb, var(--child) 35%, #fff); }
  &[data-status="placed"] :global(.portrait) { border-radius: 50%; outline: 2px dashed var(--ink); outline-offset: 1px; }
}

.dot { aspect-ratio: 1; border-radius: 50%; background: var(--child); transition: width 0.5s; }

/* A high-contrast theme paints over any background that isn't one of its own colors. */
@media (forced-colors: active) {
  .dot { background: ButtonText; }
  .square[data-status="placed"] :global(.portrait) { outline-color: ButtonText; }
}

.tip {
  display: block;
  max-width: 18rem;
  padding: 0.45rem 0.7rem;
  border-radius: 10px;
  background: var(--ink);
  color: var(--paper);
  font-size: 0.86rem;
  line-height: 1.35;
}
