// Drives the built page in a Chromium of the script's own, which it can kill, or whose graphics it
// can reset. A page test can do neither.
import { spawn } from "node:child_process";
import { once } from "node:events";
import { mkdtempSync, readFileSync, rmSync } from "node:fs";
import { createServer } from "node:http";
import { tmpdir } from "node:os";
import { extname, join } from "node:path";
import { setTimeout as sleep } from "node:timers/promises";
import { isDeepStrictEqual } from "node:util";

const types = { ".html": "text/html", ".js": "text/javascript", ".css": "text/css" };

const server = createServer((request, response) => {
  const { pathname } = new URL(request.url, "http://localhost");
  const file = join(process.env.SITE, pathname === "/" ? "index.html" : pathname);
  try {
    response.setHeader("content-type", types[extname(file)] ?? "text/plain");
    response.end(readFileSync(file));
  } catch {
    response.writeHead(404).end();
  }
}).unref();
await once(server.listen(0, "127.0.0.1"), "listening");

// This runs in each page. `hurry` gives it frames of a tenth of a second, as fast as it takes them.
function takeOverFrames() {
  const nextFrame = window.requestAnimationFrame.bind(window);
  const waiting = new Map();
  let now = 0, lastId = 0, isHurrying = false;
  const frame = (ms) => {
    now += ms;
    for (const [id, callback] of [...waiting]) if (waiting.delete(id)) callback(now);
  };
  window.requestAnimationFrame = (callback) => (waiting.set(++lastId, callback), lastId);
  window.cancelAnimationFrame = (id) => waiting.delete(id);
  (function idle() {
    if (!isHurrying) frame(0);
    nextFrame(idle);
  })();

  window.hurry = async (frames) => {
    const canvas = document.querySelector(".window canvas");
    isHurrying = true; // Painting would take most of the time.
    canvas.style.display = "none";
    for (let i = 0; i < frames; i++) {
      await scheduler.yield();
      frame(100);
    }
    isHurrying = false;
    canvas.style.display = "";
  };
}

// Reads until the answer is `expected`, and throws if it isn't in time.
export async function eventually(what, read, expected, ms = 20_000) {
  const deadline = Date.now() + ms;
  for (;;) {
    const isLate = Date.now() >= deadline;
    const found = await read();
    if (isDeepStrictEqual(found, expected)) return;
    if (isLate) {
      throw new Error(`${what}: expected ${JSON.stringify(expected)}, found ${JSON.stringify(found)}`);
    }
    await sleep(50);
  }
}

class Tab {
  constructor(send) { this.send = send; }

  async run(code, ...args) {
    const expression = `(${code})(...${JSON.stringify(args)})`;
    const reply = await this.send("Runtime.evaluate", { expression, awaitPromise: true, returnByValue: true });
    if (reply.exceptionDetails) throw new Error(reply.exceptionDetails.exception.description);
    return reply.result.value;
  }

  texts(selector) {
    return this.run((selector) => [...document.querySelectorAll(selector)]
      .map((element) => element.innerText.replace(/\s+/g, " ").trim()), selector);
  }

  shows(selector, expected) { return eventually(selector, () => this.texts(selector), expected); }

  click(label) {
    return eventually(`pressing ${label}`, () => this.run((label) => {
      const button = [...document.querySelectorAll("button")]
        .find((button) => (button.ariaLabel ?? button.innerText.trim()) === label);
      button?.click();
      return button !== undefined;
    }, label), true);
  }

  // The game's clock only moves when it's told to.
  play(seconds) { return this.run((frames) => hurry(frames), seconds * 10); }
}

// It keeps one profile, however often it's started.
class Browser {
  profile = mkdtempSync(join(tmpdir(), "chromium-"));

  constructor(flags) { this.flags = flags; }

  start() {
    const program = process.env.CHROME_PATH ?? process.env.CHROME ?? "chromium";
    const flags = ["--headless", "--remote-debugging-pipe", `--user-data-dir=${this.profile}`, ...this.flags];
    if (process.getuid() === 0) flags.push("--no-sandbox"); // Chromium has none for root.
    this.child = spawn(program, flags, { detached: true, stdio: ["ignore", "ignore", "ignore", "pipe", "pipe"] });
    this.exited = once(this.child, "exit");

    const [, , , input, output] = this.child.stdio;
    const replies = new Map();
    let lastId = 0, unread = "";
    for (const pipe of [input, output]) pipe.on("error", () => {}); // A kill breaks both.
    output.setEncoding("utf8").on("data", (text) => {
      const messages = (unread + text).split("\0");
      unread = messages.pop();
      for (const message of messages.map((message) => JSON.parse(message))) replies.get(message.id)?.(message);
    });
    this.send = (method, params, sessionId) => new Promise((resolve, reject) => {
      replies.set(++lastId, ({ result, error }) => error ? reject(new Error(error.message)) : resolve(result));
      input.write(`${JSON.stringify({ id: lastId, method, params, sessionId })}\0`);
    });
  }

  async open(address = "/") {
    if (!this.child) this.start();
    const { targetId } = await this.send("Target.createTarget", { url: "about:blank" });
    const { sessionId } = await this.send("Target.attachToTarget", { targetId, flatten: true });
    const tab = new Tab((method, params) => this.send(method, params, sessionId));
    await tab.send("Page.enable");
    await tab.send("Page.addScriptToEvaluateOnNewDocument", { source: `(${takeOverFrames})()` });
    await tab.send("Emulation.setDeviceMetricsOverride", { width: 1000, height: 700, deviceScaleFactor: 1, mobile: false });
    await tab.send("Page.navigate", { url: `http://127.0.0.1:${server.address().port}${address}` });
    await tab.shows(".welcome .primary", ["Start the day"]);
    return tab;
  }

  // Closing puts everything on disk. A kill gives the browser no such chance.
  async close() {
    this.send("Browser.close");
    await this.exited;
    this.child = undefined;
  }

  async kill() {
    if (this.child) process.kill(-this.child.pid, "SIGKILL");
    await this.exited;
    this.child = undefined;
  }
}

// Runs the steps in a browser that has nothing saved.
export async function test(title, steps, flags = []) {
  const browser = new Browser(flags);
  try {
    await steps(browser);
    console.log(`passed: ${title}`);
  } catch (error) {
    console.log(`FAILED: ${title}\n  ${error.message}`);
    process.exitCode = 1;
  } finally {
    await browser.kill();
    rmSync(browser.profile, { recursive: true, force: true, maxRetries: 10 });
  }
}
