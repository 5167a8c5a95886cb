.tuft { fill: none; stroke: #fff; stroke-opacity: 0.16; stroke-width: 3; stroke-linecap: round; }
.night-star { fill: #fff; opacity: var(--starlight, 0); }
.sun { fill: var(--sun); translate: 0 var(--sun-depth); transition: translate 1s, fill 1s; }
