#!/usr/bin/env node
// Asks a real browser for the mouse's shape, since a page test can see only the class that sets it.
import assert from "node:assert/strict";
import { test } from "node:test";
import { startBrowser } from "./support/chromium.mjs";
import { openGame } from "./support/player.mjs";

test("the mouse's pointer is a hand over the throat, and not over the sky", async (context) => {
  const browser = await startBrowser(context);
  const desk = { width: 1280, height: 800, deviceScaleFactor: 1, mobile: false };
  await browser.send("Emulation.setDeviceMetricsOverride", desk);
  await openGame(browser);
  await browser.shows("0 of 7 feathers set");

  for (const [x, y, cursor] of [[440, 570, "pointer"], [20, 400, "auto"]]) {
    await browser.send("Input.dispatchMouseEvent", { type: "mouseMoved", x, y });
    await browser.stillPicture();
    assert.equal(await browser.evaluate(`getComputedStyle(document.querySelector("canvas")).cursor`), cursor);
  }
});
