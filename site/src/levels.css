.levels { display: flex; gap: 0.4rem; }

.levels button {
  display: grid;
  flex: 1;
  justify-items: center;
  gap: 0;
  min-width: 0;
  padding: 0.3rem 0.8rem 0.2rem;
  border-radius: 12px;
  background: linear-gradient(#151d3399, #151d3399), linear-gradient(var(--sky-high), var(--sky-low));
  color: #fff;
  font-size: 0.85rem;
  font-weight: 700;
  line-height: 1.25;
  cursor: pointer;

  &:hover { box-shadow: 0 0 0 2px #fff6; }
  &[aria-current] { box-shadow: 0 0 0 2px var(--yellow); }
}

.best { color: var(--yellow); font-size: 0.75rem; letter-spacing: 0.08em; }
.best i { color: #fff4; font-style: normal; }

/* A high-contrast theme has one color for every star, so those that aren't earned are hollow. */
@media (forced-colors: active) {
  .best { forced-color-adjust: none; color: ButtonText; font-size: 1rem; line-height: 1; -webkit-text-stroke: 1px; }
  [aria-current] .best { color: HighlightText; }
  .best i { color: inherit; -webkit-text-fill-color: transparent; }
}

@media (width < 720px) {
  .levels button { padding-inline: 0; font-size: 0.8rem; }
}
