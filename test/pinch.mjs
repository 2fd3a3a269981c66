#!/usr/bin/env node
// Pinches the picture in a real browser, since a page test can't see the zoom.
import assert from "node:assert/strict";
import { test } from "node:test";
import { startBrowser } from "./support/chromium.mjs";
import { openGame } from "./support/player.mjs";

test("two fingers that spread on the throat zoom the page, and turn nothing", async (context) => {
  const browser = await startBrowser(context);
  const phone = { width: 390, height: 664, deviceScaleFactor: 1, mobile: true };
  await browser.send("Emulation.setDeviceMetricsOverride", phone);
  await browser.send("Emulation.setTouchEmulationEnabled", { enabled: true, maxTouchPoints: 2 });
  await openGame(browser, "/?bird=bee&no=1");
  const before = await browser.shows("In pose 3");

  for (let reach = 30; reach <= 150; reach += 10) {
    const touchPoints = [-1, 1].map((side, id) => ({ id, x: 195 + side * reach, y: 360 }));
    await browser.send("Input.dispatchTouchEvent", { type: reach === 30 ? "touchStart" : "touchMove", touchPoints });
  }

  await browser.send("Input.dispatchTouchEvent", { type: "touchEnd", touchPoints: [] });
  assert.ok((await browser.evaluate("visualViewport.scale")) > 1.5);
  assert.equal(await browser.shows(), before);
});
