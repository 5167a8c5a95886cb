@import "stet/look";

@palette { color: #ffcf3f; gray: cool }

:root {
  --font-sans: ui-rounded, "Nunito", "Segoe UI", Roboto, "Liberation Sans", system-ui, sans-serif;
  --font-heading: "Iowan Old Style", "Palatino Linotype", Palatino, Georgia, serif;
  --radius: 12px;
  --ink: #33281c;
  --paper: #fff8e3;
  --yellow: #ffcf3f;
  --whisper: #e2d9ff;
  --whisper-ink: #3d2a80;
}

body { background: #151d33 radial-gradient(120% 80% at 50% 0, #26335a, #151d33) no-repeat; }

/* Each child has a color. */
.child-ada { --child: #f0625d; }
.child-ben { --child: #4d9df0; }
.child-cleo { --child: #b184f0; }
.child-dev { --child: #2fc0a0; }
.child-elsie { --child: #f7a531; }

.portrait { flex: none; width: 1.75rem; height: 1.75rem; }

/* Each level is a time of day. */
.level-noon {
  --sky-high: #58b4f0; --sky-low: #c9ecff; --rooftops: #8cc0cf; --fence: #fffaf0;
  --lawn-middle: #62ad55; --lawn-edge: #469247; --sun: #fff3a6; --sun-depth: 30px; --light: none;
}

.level-teatime {
  --sky-high: #7db6e0; --sky-low: #ffe6b0; --rooftops: #a9b49b; --fence: #fdeecb;
  --lawn-middle: #71a449; --lawn-edge: #4f873e; --sun: #ffe27a; --sun-depth: 44px; --light: none;
}

.level-sunset {
  --sky-high: #b5619a; --sky-low: #ffb26b; --rooftops: #7c4a6e; --fence: #f2c2a0;
  --lawn-middle: #6b8a45; --lawn-edge: #43633c; --sun: #ffd36b; --sun-depth: 64px;
  --light: sepia(0.15);
}

.level-dusk {
  --sky-high: #2c2d6b; --sky-low: #b56d9c; --rooftops: #352d5c; --fence: #9a8fb8;
  --lawn-middle: #3b6a58; --lawn-edge: #264548; --sun: #ff9d76; --sun-depth: 92px;
  --light: brightness(0.92); --starlight: 0.6;
}

.level-night {
  --sky-high: #0a1030; --sky-low: #26336e; --rooftops: #111838; --fence: #56628f;
  --lawn-middle: #24484f; --lawn-edge: #142a3a; --sun: #eef2ff; --sun-depth: 36px;
  --light: brightness(0.85) saturate(0.85); --starlight: 1;
}

/* The notebook is a sheet of paper with a row of holes along its top. */
.paper {
  display: grid;
  gap: 0.7rem;
  padding: 1.7rem 1rem 1rem;
  border-radius: 8px 8px 18px 18px;
  background: radial-gradient(circle, #1d2747 4.5px, #0000 5.5px) 0 4px / 24px 20px round no-repeat, var(--paper);
  box-shadow: 0 12px 30px #0006;
  color: var(--ink);

  & > header { display: flex; align-items: baseline; justify-content: space-between; gap: 0.5rem; }
  & h2 { margin: 0; font-size: 1.3rem; }
  & p { margin: 0; }
}

/* It's centered by its padding, so that it hears a tap anywhere in the window. */
.page { min-height: 100dvh; padding: 0.9rem calc(max(0px, 50% - 780px) + 1.25rem) 1.5rem; }

.masthead {
  display: grid;
  grid-template: "title levels actions" / 1fr auto 1fr;
  align-items: center;
  gap: 0.6rem 1rem;
  margin-bottom: 1rem;

  & h1 { margin: 0; font-size: clamp(1.15rem, 5.4vw, 1.9rem); line-height: 1.1; }
  & em { color: var(--yellow); }
  & hgroup p { margin: 0; color: #b4bdd6; font-size: 0.9rem; }
}

.levels { grid-area: levels; }
.actions { grid-area: actions; display: flex; justify-content: end; gap: 0.1rem; }

.actions [aria-pressed] { background: none; }

/* The map is as large as it can be while all of it is in the window. */
.table {
  --map-width: clamp(420px, (100dvh - 150px) * 1.04, 100% - 660px);

  display: grid;
  grid-template: "radio map paper" / minmax(300px, 400px) var(--map-width) minmax(320px, 420px);
  align-items: start;
  justify-content: center;
  gap: 1.25rem;
  outline: none;
}

.radio-column, .paper-column { display: grid; gap: 0.9rem; }
.radio-column { grid-area: radio; }
.map { grid-area: map; }
.paper-column { grid-area: paper; }

@media (width >= 1120px) {
  .map, .paper-column { position: sticky; top: 1rem; }
}

@media (width < 1120px) {
  .masthead { grid-template: "title actions" "levels levels" / 1fr auto; }
  .table { grid-template: "map radio" auto "paper radio" 1fr / minmax(0, 560px) minmax(300px, 360px); }
}

/* On a phone, the notebook comes between the radio and the transcript. */
@media (width < 720px) {
  .page { padding: 0.6rem 0.6rem 1.5rem; }
  .masthead { column-gap: 0; margin-bottom: 0.7rem; }
  .masthead hgroup p, .actions > button > span { display: none; }
  .table { display: flex; flex-direction: column; align-items: stretch; gap: 0.7rem; }
  .radio-column { display: contents; }
  .transcript { order: 1; }
}

/* The look exempts a chosen control from a high-contrast theme, so as to paint it in the theme's
   highlight. Any color of ours would show there instead. */
@media (forced-colors: active) {
  [aria-pressed="true"], [aria-current] {
    outline-color: CanvasText !important;
    background: Highlight !important;
    color: HighlightText !important;
  }
}

@media (prefers-reduced-motion: reduce) {
  *, ::before, ::after { animation: none !important; transition: none !important; }
}
