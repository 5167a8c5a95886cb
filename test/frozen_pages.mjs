#!/usr/bin/env node
// Going Back to a page that the browser had frozen, which a page test can only imitate.
import assert from "node:assert/strict";
import { test } from "node:test";
import { withTab } from "./lib/chromium.mjs";

async function openSample(tab) {
  await tab.visit("/?round=noon-2");
  await tab.click("Ready or not!");
}

// Leaves the page, plays on in its round from a later one, and goes Back to it.
async function playOnAndReturn(tab, play) {
  await tab.run(() => { window.isTheFirstPage = true; });
  await tab.visit("/?round=noon-3");
  await tab.visit("/?round=noon-2");
  await play();
  await tab.back();
  await tab.back();
  assert.ok(await tab.run(() => window.isTheFirstPage), "the browser should have frozen the page");
}

test("“Call them out now?” has gone, and the call is the notebook's", () => withTab(async tab => {
  await openSample(tab);
  for (const square of ["Ada up the oak", "Cleo in the tent", "Elsie in the shed"]) {
    await tab.click(`${square}: possible`);
  }
  await tab.click("Call them out!");
  assert.deepEqual(await tab.texts("dialog[open] h2"), ["Call them out now?"]);
  await playOnAndReturn(tab, async () => {
    await tab.ask("Ben", "where Ada is");
    await tab.ask("Ada", "where Cleo is");
  });

  assert.deepEqual(await tab.texts("dialog[open] h2, .count, .result h2"), ["1 way left"]);
  await tab.click("Call them out!");
  assert.deepEqual(await tab.texts(".result h2"), ["Found them all!"]);
}));

test("“Give up this round?” has gone, and the round has both answers", () => withTab(async tab => {
  await openSample(tab);
  await tab.ask("Ben", "where Ada is");
  await tab.click("New round");
  assert.deepEqual(await tab.texts("dialog[open] h2"), ["Give up this round?"]);
  await playOnAndReturn(tab, () => tab.ask("Ada", "where Cleo is"));

  assert.deepEqual(await tab.texts("dialog[open] h2, .count"), ["1 way left"]);
  assert.deepEqual(
    await tab.texts(".turn .question"),
    ["2. Ada, do you know where Cleo is?", "1. Ben, do you know where Ada is?"],
  );
  assert.equal(await tab.run(() => location.search), "?round=noon-2");
}));
