#!/usr/bin/env node
// The page in a high-contrast theme, which a page test's tab can't turn on.
import assert from "node:assert/strict";
import { test } from "node:test";
import { withTab } from "./lib/chromium.mjs";
import { addStyle, areasChanged, areasInked, boxesOf } from "./lib/ink.mjs";

function testInThemes(title, steps) {
  for (const theme of ["dark", "light"]) {
    test(`${title}, in a ${theme} theme`, () => withTab(async tab => {
      await tab.send("Emulation.setEmulatedMedia", {
        features: [{ name: "forced-colors", value: "active" }, { name: "prefers-color-scheme", value: theme }],
      });
      await tab.visit("/?round=noon-14");
      await tab.click("Ready or not!");
      await steps(tab);
    }));
  }
}

async function winSample(tab) {
  await tab.visit("/?round=noon-2");
  await tab.ask("Ben", "where Ada is");
  await tab.ask("Ada", "where Cleo is");
  await tab.click("Call them out!");
}

// Each level's stars as they look: solid, hollow or not there.
async function starsSeen(tab) {
  const stars = (await boxesOf(tab, ".best"))
    .flatMap(box => [0, 1, 2].map(at => ({ ...box, x: box.x + at * box.width / 3, width: box.width / 3 })));
  const middles = stars
    .map(({ x, y, width, height }) => ({ x: x + width / 2 - 1, y: y + height / 2, width: 1, height: 1 }));
  const [whole, middle] = [await areasInked(tab, stars, ".best"), await areasInked(tab, middles, ".best")];
  return stars.map((_, at) => middle[at] > 0 ? "★" : whole[at] > 0 ? "☆" : "-").join("").match(/.../g).join(" ");
}

// The width of the dot that can be seen in each open square.
async function dotsSeen(tab) {
  const areas = await areasInked(tab, await boxesOf(tab, "[data-status=possible]"), ".dot");
  return areas.map(area => Math.round(2 * Math.sqrt(area / Math.PI)));
}

testInThemes("only the stars that were earned are solid", async tab => {
  assert.equal(await starsSeen(tab), "☆☆☆ ☆☆☆ ☆☆☆ ☆☆☆ ☆☆☆");
  await winSample(tab);
  assert.equal(await starsSeen(tab), "★★☆ ☆☆☆ ☆☆☆ ☆☆☆ ☆☆☆");
  await tab.click("On to Teatime");
  assert.deepEqual(await tab.texts("[aria-current]"), ["Teatime★★★"]);
  assert.equal(await starsSeen(tab), "★★☆ ☆☆☆ ☆☆☆ ☆☆☆ ☆☆☆");
});

testInThemes("Sound can be seen, on and off", async tab => {
  const icon = "[aria-label=Sound] svg";
  for (const state of ["on", "off"]) {
    const [area] = await areasInked(tab, await boxesOf(tab, icon), icon);
    assert.ok(area > 20, `Sound shows ${area} pixels when it's ${state}`);
    await tab.click("Sound");
  }
});

// A dot that has a third of the ways is 14 pixels wide.
testInThemes("each open square has its dot, in the notebook and in Ada's", async tab => {
  assert.deepEqual(await dotsSeen(tab), Array(9).fill(14));
  await winSample(tab);
  assert.deepEqual(await dotsSeen(tab), Array(9).fill(14));
});

// Every innermost element that draws something, with a picture counting as one. An empty cell or
// square doesn't, and a disabled key and another child's tab are meant to be faint.
const parts = `:is(main, .masthead) :is(svg, :not(:has(*))):not(
  svg *, .sr-only, details:not([open]) ol *, :is(td, .square):empty,
  .radio :disabled, .radio :disabled *, [aria-selected=false] *
)`;

// Each state that's shown by a style, and the value of its attribute that takes it away.
const states = [
  ["[aria-pressed=true]", "aria-pressed", "false"],
  ["[aria-selected=true]", "aria-selected", "false"],
  ["[aria-current]", "aria-current", null],
  ["[data-status=placed]", "data-status", "certain"],
  [".earned", "class", null],
];

async function whatIsLost(tab) {
  const faint = (boxes, areas, least) => boxes.filter((_, at) => areas[at] < least).map(box => box.name);
  const boxes = await boxesOf(tab, parts);
  const lost = faint(boxes, await areasInked(tab, boxes, parts), 5);

  // A key that has only sunk by a few pixels doesn't look pressed.
  await addStyle(tab, ".key { translate: none !important; }");
  for (const [selector, attribute, value] of states) {
    const marked = await boxesOf(tab, selector);
    const areas = await areasChanged(tab, marked, selector, attribute, value);
    lost.push(...faint(marked, areas, 50).map(name => `${selector} of ${name}`));
  }
  return lost;
}

testInThemes("every part and every state stands out, in play and afterward", async tab => {
  await tab.ask("Ada", "where Dev is");
  for (const key of ["Whisper", "Call Ben", "Ask where Ada is"]) await tab.click(key);
  for (const label of ["Ada behind the hedge: possible", "Cross out", "Cleo in the barrel: possible"]) {
    await tab.click(label);
  }
  const inPlay = await whatIsLost(tab);
  await winSample(tab);
  assert.deepEqual({ inPlay, afterward: await whatIsLost(tab) }, { inPlay: [], afterward: [] });
});
