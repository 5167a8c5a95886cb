.map {
  margin: 0;

  & > svg {
    display: block;
    width: 100%;
    height: auto;
    border-radius: 22px;
    box-shadow: 0 12px 40px #0006;
    user-select: none;
  }
}

figcaption {
  min-height: 2lh;
  margin-top: 0.6rem;
  color: var(--muted-foreground);
  font-size: 0.9rem;
  text-align: center;
}

.sight {
  color: #fffbe8;
  filter: drop-shadow(0 2px 0 #0004);
  transition: opacity 0.15s, color 0.15s;

  & line { stroke: currentColor; stroke-width: 5; stroke-linecap: round; stroke-dasharray: 1 10; }
  & path { fill: currentColor; stroke: currentColor; stroke-width: 2; stroke-linejoin: round; }
  &.mutual line { stroke-width: 4; stroke-dasharray: none; }
  &.lit { color: #ffdf3d; }
  &.dim { opacity: 0.25; }
}

.place { outline: none; cursor: pointer; }
.picture { filter: var(--light); }
.glow { fill: #fff2a8; fill-opacity: 0; transition: fill-opacity 0.15s; }
.seen .glow { fill-opacity: 0.3; }
.place:focus-visible .glow { stroke: #fff; stroke-width: 3; }
.sign { fill: #fff8e3; }
.chosen .sign { fill: var(--yellow); }
.name { fill: #33281c; font-size: 20px; font-weight: 700; text-anchor: middle; }

.hider {
  translate: 0 -14px;
  scale: 1.2;
  filter: drop-shadow(0 2px 2px #0008);
  animation: pop-up 0.45s cubic-bezier(0.3, 1.6, 0.5, 1);

  & > circle { fill: #fff; }
  &.supposed > circle { fill: var(--ink); stroke: #fff; stroke-width: 3; stroke-dasharray: 6 5; }
}

.won .hider { animation: hop 0.35s 8 alternate ease-out; }
.won .place:nth-of-type(odd) .hider { animation-delay: 0.18s; }

@keyframes hop {
  to { translate: 0 -40px; }
}

@keyframes pop-up {
  from { translate: 0 10px; scale: 0; }
}

.banner {
  fill: #fff;
  stroke: #1d2747;
  stroke-width: 6;
  stroke-linejoin: round;
  paint-order: stroke;
  font-size: 24px;
  font-weight: 700;
  text-anchor: middle;
}

/* On a phone the map is drawn at half size, so its words are larger. */
@media (width < 480px) {
  .sign { scale: 1.22 1.15; translate: 0 -5px; }
  .name { font-size: 26px; translate: 0 2px; }
  .banner { font-size: 30px; }
}
