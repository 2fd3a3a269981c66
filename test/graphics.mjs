#!/usr/bin/env node
// Restarts a real browser's graphics while the page is left alone, and looks at what comes back.
import assert from "node:assert/strict";
import { test } from "node:test";
import { assertSame, openBird, restartGraphics } from "./support/graphics.mjs";
import { solveFirstBee } from "./support/player.mjs";

test("the picture comes back by itself, with its tilt, its row and Undo", async (context) => {
  const browser = await openBird(context, "/?bird=ruby&no=3");
  await browser.press("4 r");
  const text = await browser.shows("tilt 4", "The across row is picked.");
  const before = await browser.stillPicture();
  await restartGraphics(browser);
  await assertSame(browser, before, await browser.picture());
  assert.equal(await browser.shows(), text);
  await browser.click("Undo");
  await browser.shows("Line 1, feather 1: not set");
});

test("a finished bird comes back whole", async (context) => {
  const browser = await openBird(context, "/?bird=bee&no=1");
  await solveFirstBee(browser);
  const before = await browser.stillPicture();
  await restartGraphics(browser);
  await assertSame(browser, before, await browser.picture());
});
