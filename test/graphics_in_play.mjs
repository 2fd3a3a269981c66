#!/usr/bin/env node
// Restarts a real browser's graphics while the player carries on. Each restart is slow, so no script
// has more than two.
import { test } from "node:test";
import { assertWholeAfter } from "./support/graphics.mjs";
import { openList } from "./support/player.mjs";

test("if the player goes on while the graphics restart, the picture is what a reload draws", (context) =>
  assertWholeAfter(context, (browser) => browser.press("e 2 q")));

test("if the player chooses another bird while the graphics restart, the picture is what a reload draws", (context) =>
  assertWholeAfter(context, async (browser) => {
    await openList(browser);
    await browser.click("Anna’s");
  }));
