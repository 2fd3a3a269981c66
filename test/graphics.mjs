#!/usr/bin/env node
// Restarts a real browser's graphics process, and looks at what comes back.
import assert from "node:assert/strict";
import { test } from "node:test";
import { setTimeout as sleep } from "node:timers/promises";
import { startBrowser } from "./support/chromium.mjs";

// These put canvases in the graphics process, even with no graphics card.
const accelerated = [
  "--use-angle=swiftshader",
  "--enable-unsafe-swiftshader",
  "--ignore-gpu-blocklist",
  "--enable-gpu",
  "--enable-gpu-rasterization",
];

async function openBird(context, address) {
  const browser = await startBrowser(context, accelerated);
  await browser.visit(address);
  await browser.click("Set your first throat");
  return browser;
}

// Returns two seconds after the browser has given the canvas back.
async function restartGraphics(browser) {
  await browser.evaluate(`window.isRestored = false;
    document.querySelector("canvas").oncontextrestored = () => { isRestored = true }`);
  await browser.send("Browser.crashGpuProcess");
  for (const deadline = Date.now() + 30_000; !(await browser.evaluate("isRestored")); await sleep(50)) {
    assert.ok(Date.now() < deadline, "the browser takes the canvas and gives it back");
  }

  await sleep(2000);
}

test("the picture comes back by itself, with its marks, its row and Undo", async (context) => {
  const browser = await openBird(context, "/?bird=ruby&no=3");
  await browser.press("4 r");
  const text = await browser.shows("tilt 4", "The across row is picked.");
  const before = await browser.stillPicture();
  await restartGraphics(browser);
  assert.ok((await browser.picture()) === before, "the picture is as it was");
  assert.equal(await browser.shows(), text);
  await browser.click("Undo");
  await browser.shows("Line 1, feather 1: not set");
});

test("a finished bird comes back whole", async (context) => {
  const browser = await openBird(context, "/?bird=bee&no=1");
  await browser.press("4 ArrowRight 2 ArrowDown 1 ArrowLeft 3 ArrowLeft 5 ArrowDown 4 ArrowRight 2");
  await browser.shows("Every feather is in its place");
  const before = await browser.stillPicture();
  await restartGraphics(browser);
  assert.ok((await browser.picture()) === before, "the picture is as it was");
});
