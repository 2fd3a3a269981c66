#!/usr/bin/env node
// Kills a real browser, and looks at what the next visit shows.
import { test } from "node:test";
import { setTimeout as sleep } from "node:timers/promises";
import { Browser } from "./support/chromium.mjs";

test("a feather that was set 8 seconds before a crash is there on the next visit", async (context) => {
  const browser = new Browser();
  await browser.start();
  context.after(() => browser.kill());
  await browser.visit("/");
  await browser.click("Set your first throat");

  // Chromium writes a site's first save to disk after 5 seconds, and later ones much less often.
  await sleep(6000);
  await browser.press("4");
  await browser.shows("1 of 7 feathers set");
  await sleep(8000);
  await browser.kill();

  await browser.start();
  await browser.visit("/");
  await browser.shows("1 of 7 feathers set");
});
