// Restarts a real browser's graphics process, and compares the pictures that it draws.
import assert from "node:assert/strict";
import { setTimeout as sleep } from "node:timers/promises";
import { startBrowser } from "./chromium.mjs";
import { openGame } from "./player.mjs";

// These put canvases in the graphics process, even with no graphics card.
const accelerated = [
  "--use-angle=swiftshader",
  "--enable-unsafe-swiftshader",
  "--ignore-gpu-blocklist",
  "--enable-gpu",
  "--enable-gpu-rasterization",
];

export async function openBird(context, address) {
  const browser = await startBrowser(context, accelerated);
  await openGame(browser, address);
  return browser;
}

// Returns two seconds after the browser has given the canvas back.
export async function restartGraphics(browser, meanwhile = async () => {}) {
  await browser.evaluate(`window.isRestored = false;
    document.querySelector("canvas").oncontextrestored = () => { isRestored = true }`);
  await browser.send("Browser.crashGpuProcess");
  await meanwhile();
  for (const deadline = Date.now() + 30_000; !(await browser.evaluate("isRestored")); await sleep(50)) {
    assert.ok(Date.now() < deadline, "the browser takes the canvas and gives it back");
  }

  await sleep(2000);
}

async function greatestDifference(pictures) {
  const [first, second] = await Promise.all(pictures.map(async (png) => {
    const image = await createImageBitmap(new Blob([Uint8Array.from(atob(png), (byte) => byte.charCodeAt(0))]));
    const pen = new OffscreenCanvas(image.width, image.height).getContext("2d", { willReadFrequently: true });
    pen.drawImage(image, 0, 0);
    return pen.getImageData(0, 0, image.width, image.height).data;
  }));

  return first.reduce((most, level, place) => Math.max(most, Math.abs(level - second[place])), 0);
}

// The graphics process may shade the wings' edges a level or two differently, out of 255, from one
// drawing of a picture to the next.
export async function assertSame(browser, ...pictures) {
  const difference = await browser.evaluate(`(${greatestDifference})(${JSON.stringify(pictures)})`);
  assert.ok(difference <= 4, `the pictures differ by up to ${difference} levels`);
}

// Restarts the graphics while something else happens, and compares the picture with a reload's.
export async function assertWholeAfter(context, meanwhile) {
  const browser = await openBird(context, "/?bird=ruby&no=3");
  await browser.stillPicture();
  await restartGraphics(browser, () => meanwhile(browser));
  const picture = await browser.picture();
  assert.doesNotMatch(await browser.shows(), /went wrong/);
  await browser.send("Page.reload");
  await sleep(1000);
  await browser.shows("Line 1, feather 1");
  await assertSame(browser, picture, await browser.stillPicture());
}
