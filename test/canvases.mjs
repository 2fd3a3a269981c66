#!/usr/bin/env node
// A restart of the graphics wipes every canvas, but gives each back in its own time. So this wipes
// them one by one.
import assert from "node:assert/strict";
import { test } from "node:test";
import { startBrowser } from "./support/chromium.mjs";
import { openGame } from "./support/player.mjs";

// Keeps every canvas that the page draws on, even those that it never shows.
const listCanvases = `window.canvases = new Set();
  for (const { prototype } of [HTMLCanvasElement, OffscreenCanvas]) {
    const { getContext } = prototype;
    prototype.getContext = function (...kind) {
      canvases.add(this);
      return getContext.apply(this, kind);
    };
  }`;

test("the picture is whole after any one of the page's canvases comes back blank", async (context) => {
  const browser = await startBrowser(context);
  await browser.send("Page.enable");
  await browser.send("Page.addScriptToEvaluateOnNewDocument", { source: listCanvases });
  await openGame(browser, "/?bird=fiery&no=3");

  // A turn makes the page draw again, from whatever it has kept.
  async function pictureAfterTurns() {
    await browser.press("e");
    await browser.stillPicture();
    await browser.press("q");
    return browser.stillPicture();
  }

  const before = await pictureAfterTurns();
  const count = await browser.evaluate("canvases.size");
  assert.ok(count > 0);
  for (let place = 0; place < count; place++) {
    await browser.evaluate(`{
      const canvas = [...canvases][${place}];
      canvas.dispatchEvent(new Event("contextlost"));
      canvas.getContext("2d").reset();
      canvas.dispatchEvent(new Event("contextrestored"));
    }`);

    assert.ok((await browser.stillPicture()) === before, `the picture is whole after canvas ${place} is wiped`);
    assert.ok((await pictureAfterTurns()) === before, `canvas ${place} is painted again`);
  }
});
