#!/usr/bin/env node
// Kills a real browser, and looks at what the next visit shows.
import { test } from "node:test";
import { setTimeout as sleep } from "node:timers/promises";
import { startBrowser } from "./support/chromium.mjs";
import { openGame, openList } from "./support/player.mjs";

test("a feather that was set 8 seconds before a crash is there on the next visit", async (context) => {
  const browser = await startBrowser(context);
  await openGame(browser);

  // Chromium writes a site's first save to disk after 5 seconds, and later ones much less often.
  await sleep(6000);
  await browser.press("4");
  await browser.shows("1 of 7 feathers set");
  await browser.crash(8000);
  await browser.visit("/");
  await browser.shows("1 of 7 feathers set");
});

test("the zeros are still hidden after a crash", async (context) => {
  const browser = await startBrowser(context);
  await openGame(browser);
  await browser.press("3");
  await browser.shows("A count in pose 2 can’t be met.");
  await openList(browser);
  await browser.shows("Hide the zeros");
  await browser.evaluate(`document.querySelector("[role=switch]").click()`);
  await browser.crash();
  await browser.visit("/");

  // The count that this feather breaks is a zero.
  await browser.shows("1 of 7 feathers set");
});
