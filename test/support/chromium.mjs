// Drives the built site in a Chromium of its own, which a page test can't kill.
import { spawn, spawnSync } from "node:child_process";
import { once } from "node:events";
import fs from "node:fs";
import { createServer } from "node:http";
import os from "node:os";
import path from "node:path";
import { setTimeout as sleep } from "node:timers/promises";

const { CHROME, CHROME_PATH, SITE, SKIP_FILE } = process.env;
const program = [CHROME, CHROME_PATH, "chromium", "chromium-browser", "google-chrome"].find(
  (name) => name && spawnSync(name, ["--version"]).status === 0,
);

if (!program) {
  fs.writeFileSync(SKIP_FILE, "Chromium wasn't found");
  process.exit(0);
}

const types = { ".html": "text/html", ".js": "text/javascript", ".svg": "image/svg+xml" };
const server = createServer((request, response) => {
  const name = request.url.split("?")[0].replace(/\/$/, "/index.html");
  fs.readFile(path.join(SITE, name), (error, body) => {
    response.writeHead(error ? 404 : 200, { "content-type": types[path.extname(name)] ?? "text/plain" });
    response.end(body);
  });
});

await once(server.listen(0, "127.0.0.1").unref(), "listening");

const profiles = fs.mkdtempSync(path.join(os.tmpdir(), "feathers-"));
const running = new Set();
process.on("exit", () => {
  for (const child of running) process.kill(-child.pid, "SIGKILL");
  fs.rmSync(profiles, { recursive: true, maxRetries: 5 });
});

// A fresh browser, which lasts as long as this test.
export async function startBrowser(context, flags = []) {
  const browser = new Browser(flags);
  await browser.start();
  context.after(() => browser.kill());
  return browser;
}

// A browser that's driven a tab at a time. What it has put on disk is there when it next starts.
class Browser {
  #profile = fs.mkdtempSync(path.join(profiles, "profile-"));
  #replies = [];
  #child;
  #session;
  #flags;

  constructor(flags) {
    this.#flags = flags;
  }

  async start() {
    const flags = ["--headless", "--remote-debugging-pipe", `--user-data-dir=${this.#profile}`, ...this.#flags];

    // A bird that keeps still is drawn only once. Chromium's sandbox won't run as root.
    flags.push("--force-prefers-reduced-motion", ...(process.getuid() === 0 ? ["--no-sandbox"] : []));

    // It leads a process group, so that its helpers can be killed along with it.
    const stdio = ["ignore", "ignore", "ignore", "pipe", "pipe"];
    this.#child = spawn(program, flags, { detached: true, stdio });
    running.add(this.#child);

    let unfinished = "";
    this.#child.stdio[4].setEncoding("utf8").on("data", (text) => {
      const messages = (unfinished + text).split("\0");
      unfinished = messages.pop();
      for (const { id, result } of messages.map((message) => JSON.parse(message))) {
        this.#replies[id]?.(result);
      }
    });

    await this.openTab();
  }

  // The steps that follow are taken in the new tab.
  async openTab({ background = false } = {}) {
    this.#session = undefined;
    const { targetId } = await this.send("Target.createTarget", { url: "about:blank", background });
    this.#session = (await this.send("Target.attachToTarget", { targetId, flatten: true })).sessionId;
  }

  send(method, params) {
    return new Promise((resolve) => {
      const id = this.#replies.push(resolve) - 1;
      this.#child.stdio[3].write(JSON.stringify({ id, method, params, sessionId: this.#session }) + "\0");
    });
  }

  async #end(stop) {
    const exit = once(this.#child, "exit");
    stop();
    await exit;
    running.delete(this.#child);
  }

  kill() {
    return this.#end(() => process.kill(-this.#child.pid, "SIGKILL"));
  }

  async crash(delay = 1000) {
    await sleep(delay);
    await this.kill();
    await this.start();
  }

  quit() {
    return this.#end(() => this.send("Browser.close"));
  }

  async evaluate(expression) {
    return (await this.send("Runtime.evaluate", { expression, returnByValue: true, awaitPromise: true }))?.result.value;
  }

  visit(address) {
    return this.send("Page.navigate", { url: `http://127.0.0.1:${server.address().port}${address}` });
  }

  // Waits for the page to show all of these words, and gives all that it shows.
  async shows(...wanted) {
    for (const deadline = Date.now() + 20_000; ; await sleep(50)) {
      const text = (await this.evaluate("document.body.innerText")) ?? "";
      if (wanted.every((words) => text.includes(words))) return text;
      if (Date.now() > deadline) throw new Error(`Expected ${wanted.join(", ")} in:\n${text}`);
    }
  }

  // The canvas as it's seen. Reading its own pixels could take it off the graphics process.
  async picture() {
    const clip = await this.evaluate(`document.querySelector("canvas").getBoundingClientRect().toJSON()`);
    return (await this.send("Page.captureScreenshot", { clip: { ...clip, scale: 1 } })).data;
  }

  // Waits until the picture is still, and gives it.
  async stillPicture() {
    for (let earlier; ; await sleep(500)) {
      const picture = await this.picture();
      if (picture === earlier) return picture;
      earlier = picture;
    }
  }

  async click(words) {
    await this.shows(words);
    await this.evaluate(`[...document.querySelectorAll("button")]
      .find((button) => button.innerText.includes(${JSON.stringify(words)})).click()`);
  }

  async press(keys) {
    for (const key of keys.split(" ")) {
      for (const type of ["keyDown", "keyUp"]) await this.send("Input.dispatchKeyEvent", { type, key });
    }
  }
}
