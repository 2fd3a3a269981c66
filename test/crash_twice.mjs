#!/usr/bin/env node
// Kills a real browser twice, after each kind of earlier visit, and looks for every kind of work.
import assert from "node:assert/strict";
import { test } from "node:test";
import { startBrowser } from "./support/chromium.mjs";
import { openGame, openList, solveFirstBee } from "./support/player.mjs";

// Leaves text on disk where earlier versions of the page kept their work.
async function saveAsBefore(browser, text) {
  await browser.visit("/licenses.txt");
  await browser.shows("License");
  await browser.evaluate(`localStorage.setItem("feathers", ${JSON.stringify(text)})`);
  await browser.quit();
  await browser.start();
}

const firstBee = { species: "bee", number: 1 };
const wrongStart = { bird: firstBee, sheet: { marks: [{ tilt: 1 }, {}, {}, {}, {}, {}, {}] } };

// Each of these ends with the first bee open, and its first feather selected.
const pasts = {
  "a first visit": openGame,
  "a later visit": async (browser) => {
    await openGame(browser);
    await browser.press("1");
    await browser.quit();
    await browser.start();
    await browser.visit("/");
  },
  "the first visit since an earlier version's save": async (browser) => {
    await saveAsBefore(browser, JSON.stringify({ last_opened: firstBee, entries: [wrongStart] }));
    await browser.visit("/");
  },
  "a visit that found the save cut short": async (browser) => {
    await saveAsBefore(browser, `{"entries":[`);
    await browser.visit("/");
    await browser.shows("Some of your saved work couldn’t be read.");
    await browser.click("Set your first throat");
  },
};

// All that the page says of the open bird, and then of every other.
async function everything(browser) {
  await openList(browser);
  const text = await browser.shows("Choose a bird");
  await browser.click("Close");
  return text;
}

for (const [past, begin] of Object.entries(pasts)) {
  test(`every kind of work outlasts a crash during ${past}, and another after it`, async (context) => {
    const browser = await startBrowser(context);
    await begin(browser);
    await browser.shows("Line 1, feather 1");
    await solveFirstBee(browser);

    // A bird that's under way, and then a note, a tilt and a pose on the last one opened.
    await browser.visit("/?bird=costas&no=812");
    await browser.shows("0 of 27 feathers set");
    await browser.press("3");
    await browser.visit("/?bird=ruby&no=5");
    await browser.shows("0 of 12 feathers set");
    await browser.press("ArrowRight 4 ArrowLeft n 5 n e q");
    await browser.shows("noted as 5", "1 of 12 feathers set");
    const before = await everything(browser);
    assert.match(before, /1 finished.*1 of 27 feathers set · no. 812/s);

    await browser.crash();
    await browser.visit("/");
    await browser.shows("noted as 5", "no. 5");
    assert.equal(await everything(browser), before);

    // The visit after a crash may come by a link, whose bird is then the last one opened.
    await browser.press("5");
    await browser.crash();
    await browser.visit("/?bird=costas&no=812");
    await browser.shows("1 of 27 feathers set");
    await browser.visit("/");
    await browser.shows("1 of 27 feathers set");
    assert.match(await everything(browser), /2 of 12 feathers set · no. 5/);
  });
}
