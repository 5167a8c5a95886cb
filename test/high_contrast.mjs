#!/usr/bin/env node
// The page in a high-contrast theme, which a page test's tab can't turn on.
import assert from "node:assert/strict";
import { test } from "node:test";
import { withTab } from "./lib/chromium.mjs";
import { areasInked, boxesOf } from "./lib/ink.mjs";

function testInThemes(title, steps) {
  for (const theme of ["dark", "light"]) {
    test(`${title}, in a ${theme} theme`, () => withTab(async tab => {
      await tab.send("Emulation.setEmulatedMedia", {
        features: [{ name: "forced-colors", value: "active" }, { name: "prefers-color-scheme", value: theme }],
      });
      await tab.visit("/?round=noon-14");
      await tab.click("Ready or not!");
      await steps(tab);
    }));
  }
}

async function winSample(tab) {
  await tab.visit("/?round=noon-2");
  await tab.ask("Ben", "where Ada is");
  await tab.ask("Ada", "where Cleo is");
  await tab.click("Call them out!");
}

// Each level's stars as they look: solid, hollow or not there.
async function starsSeen(tab) {
  const stars = (await boxesOf(tab, ".best"))
    .flatMap(box => [0, 1, 2].map(at => ({ ...box, x: box.x + at * box.width / 3, width: box.width / 3 })));
  const middles = stars
    .map(({ x, y, width, height }) => ({ x: x + width / 2 - 1, y: y + height / 2, width: 1, height: 1 }));
  const [whole, middle] = [await areasInked(tab, stars, ".best"), await areasInked(tab, middles, ".best")];
  return stars.map((_, at) => middle[at] > 0 ? "★" : whole[at] > 0 ? "☆" : "-").join("").match(/.../g).join(" ");
}

// The width of the dot that can be seen in each open square.
async function dotsSeen(tab) {
  const areas = await areasInked(tab, await boxesOf(tab, "[data-status=possible]"), ".dot");
  return areas.map(area => Math.round(2 * Math.sqrt(area / Math.PI)));
}

testInThemes("only the stars that were earned are solid", async tab => {
  assert.equal(await starsSeen(tab), "☆☆☆ ☆☆☆ ☆☆☆ ☆☆☆ ☆☆☆");
  await winSample(tab);
  assert.equal(await starsSeen(tab), "★★☆ ☆☆☆ ☆☆☆ ☆☆☆ ☆☆☆");
  await tab.click("On to Teatime");
  assert.equal(await starsSeen(tab), "★★☆ ☆☆☆ ☆☆☆ ☆☆☆ ☆☆☆");
});

testInThemes("Sound can be seen, on and off", async tab => {
  const icon = "[aria-label=Sound] svg";
  for (const state of ["on", "off"]) {
    const [area] = await areasInked(tab, await boxesOf(tab, icon), icon);
    assert.ok(area > 20, `Sound shows ${area} pixels when it's ${state}`);
    await tab.click("Sound");
  }
});

// A dot that has a third of the ways is 14 pixels wide.
testInThemes("each open square has its dot, in the notebook and in Ada's", async tab => {
  assert.deepEqual(await dotsSeen(tab), Array(9).fill(14));
  await winSample(tab);
  assert.deepEqual(await dotsSeen(tab), Array(9).fill(14));
});
