#!/usr/bin/env node
// What a real browser's tab shows after a crash or a restart of the graphics, if it wasn't seen then.
import assert from "node:assert/strict";
import { test } from "node:test";
import { setTimeout as sleep } from "node:timers/promises";
import { startBrowser } from "./support/chromium.mjs";
import { assertWholeAfter } from "./support/graphics.mjs";
import { openGame, openList } from "./support/player.mjs";

test("after a crash, a tab that opens in the background shows the last bird whole", async (context) => {
  const browser = await startBrowser(context);
  await openGame(browser);
  await browser.press("4");

  // The bee is then on disk in the place that's read first, and the ruby isn't.
  await sleep(7000);
  await openList(browser);
  await browser.click("Ruby-throated");
  await browser.press("3 e");
  await browser.shows("tilt 3", "In pose 4");
  const turned = await browser.stillPicture();
  await browser.press("q");
  const before = await browser.stillPicture();
  await browser.crash();

  await browser.openTab({ background: true });
  await browser.visit("/");
  await sleep(2000);
  assert.equal(await browser.evaluate("document.visibilityState"), "hidden");
  await browser.send("Page.bringToFront");
  const after = await browser.stillPicture();
  assert.doesNotMatch(await browser.shows("Ruby-throated", "tilt 3"), /went wrong/);
  assert.ok(after === before, "the picture is as it was");
  await browser.press("e");
  assert.ok((await browser.stillPicture()) === turned, "the head turns in the picture");
});

test("if the tab is hidden while the graphics restart, the picture is what a reload draws", (context) =>
  assertWholeAfter(context, async (browser) => {
    const { targetId } = await browser.send("Target.createTarget", { url: "about:blank" });
    await sleep(3000);
    assert.equal(await browser.evaluate("document.visibilityState"), "hidden");
    await browser.send("Target.closeTarget", { targetId });
    await browser.send("Page.bringToFront");
  }));
