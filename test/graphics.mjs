#!/usr/bin/env node
// Restarts a real browser's graphics process, and looks at what comes back.
import assert from "node:assert/strict";
import { test } from "node:test";
import { setTimeout as sleep } from "node:timers/promises";
import { startBrowser } from "./support/chromium.mjs";

// These put canvases in the graphics process, even with no graphics card.
const accelerated = [
  "--use-angle=swiftshader",
  "--enable-unsafe-swiftshader",
  "--ignore-gpu-blocklist",
  "--enable-gpu",
  "--enable-gpu-rasterization",
];

async function openBird(context, address) {
  const browser = await startBrowser(context, accelerated);
  await browser.visit(address);
  await browser.click("Set your first throat");
  return browser;
}

// Returns two seconds after the browser has given the canvas back.
async function restartGraphics(browser, meanwhile = async () => {}) {
  await browser.evaluate(`window.isRestored = false;
    document.querySelector("canvas").oncontextrestored = () => { isRestored = true }`);
  await browser.send("Browser.crashGpuProcess");
  await meanwhile();
  for (const deadline = Date.now() + 30_000; !(await browser.evaluate("isRestored")); await sleep(50)) {
    assert.ok(Date.now() < deadline, "the browser takes the canvas and gives it back");
  }

  await sleep(2000);
}

async function greatestDifference(pictures) {
  const [first, second] = await Promise.all(pictures.map(async (png) => {
    const image = await createImageBitmap(new Blob([Uint8Array.from(atob(png), (byte) => byte.charCodeAt(0))]));
    const pen = new OffscreenCanvas(image.width, image.height).getContext("2d", { willReadFrequently: true });
    pen.drawImage(image, 0, 0);
    return pen.getImageData(0, 0, image.width, image.height).data;
  }));

  return first.reduce((most, level, place) => Math.max(most, Math.abs(level - second[place])), 0);
}

// The graphics process may shade the wings' edges a level or two differently, out of 255, from one
// drawing of a picture to the next.
async function assertSame(browser, ...pictures) {
  const difference = await browser.evaluate(`(${greatestDifference})(${JSON.stringify(pictures)})`);
  assert.ok(difference <= 4, `the pictures differ by up to ${difference} levels`);
}

test("the picture comes back by itself, with its marks, its row and Undo", async (context) => {
  const browser = await openBird(context, "/?bird=ruby&no=3");
  await browser.press("4 r");
  const text = await browser.shows("tilt 4", "The across row is picked.");
  const before = await browser.stillPicture();
  await restartGraphics(browser);
  await assertSame(browser, before, await browser.picture());
  assert.equal(await browser.shows(), text);
  await browser.click("Undo");
  await browser.shows("Line 1, feather 1: not set");
});

test("a finished bird comes back whole", async (context) => {
  const browser = await openBird(context, "/?bird=bee&no=1");
  await browser.press("4 ArrowRight 2 ArrowDown 1 ArrowLeft 3 ArrowLeft 5 ArrowDown 4 ArrowRight 2");
  await browser.shows("Every feather is in its place");
  const before = await browser.stillPicture();
  await restartGraphics(browser);
  await assertSame(browser, before, await browser.picture());
});

const events = {
  "the player goes on": (browser) => browser.press("e 2 q"),
  "the player chooses another bird": async (browser) => {
    await browser.click("hummingbird");
    await browser.click("Anna’s");
  },
  "the tab is hidden": async (browser) => {
    const { targetId } = await browser.send("Target.createTarget", { url: "about:blank" });
    await sleep(3000);
    assert.equal(await browser.evaluate("document.visibilityState"), "hidden");
    await browser.send("Target.closeTarget", { targetId });
    await browser.send("Page.bringToFront");
  },
};

for (const [event, meanwhile] of Object.entries(events)) {
  test(`if ${event} while the graphics restart, the picture is what a reload draws`, async (context) => {
    const browser = await openBird(context, "/?bird=ruby&no=3");
    await browser.stillPicture();
    await restartGraphics(browser, () => meanwhile(browser));
    const picture = await browser.picture();
    assert.doesNotMatch(await browser.shows(), /went wrong/);
    await browser.send("Page.reload");
    await sleep(1000);
    await browser.shows("Line 1, feather 1");
    await assertSame(browser, picture, await browser.stillPicture());
  });
}
