.help { width: min(34rem, 100vw - 1.5rem); max-width: none; padding-bottom: 0; background: var(--paper); color: var(--ink); }
.help[open] { display: grid; gap: 0.8rem; }
h2 { margin: 0; outline: none; font-family: var(--font-heading); font-size: 1.5rem; }
figure, p { margin: 0; }
svg[role="img"] { display: block; width: 100%; height: auto; }
text { fill: var(--ink); font-size: 18px; font-weight: 700; text-anchor: middle; }
figcaption { margin-top: 0.4rem; color: #6b6048; font-size: 0.88rem; }
ul { display: grid; gap: 0.3rem; margin: 0; padding-left: 1.1rem; }
li { margin: 0; }
li, p { line-height: 1.4; }

/* The button stays in sight when a short window makes the rules scroll. Its backing goes just past
   the dialog's edge, so that no text shows beneath it, even where a zoom splits a pixel. */
.ready { position: sticky; bottom: -1px; margin-top: -0.75rem; padding: 0.75rem 0 1rem; background: var(--paper); }
.primary { width: 100%; min-height: 2.6rem; font-weight: 700; }
