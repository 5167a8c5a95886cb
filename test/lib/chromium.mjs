// Drives the built site in Chromium, for what a page test's tab can't do.
import { spawn } from "node:child_process";
import { once } from "node:events";
import { mkdtemp, readFile, rm } from "node:fs/promises";
import { createServer } from "node:http";
import { tmpdir } from "node:os";
import { extname, join } from "node:path";
import { setTimeout as sleep } from "node:timers/promises";

const types = { ".html": "text/html", ".js": "text/javascript", ".css": "text/css", ".svg": "image/svg+xml" };
const screen = { width: 1280, height: 1000, deviceScaleFactor: 2, mobile: false };

async function serve(folder) {
  const server = createServer(async (request, response) => {
    const { pathname } = new URL(request.url, "http://localhost");
    const file = join(folder, pathname === "/" ? "index.html" : pathname);
    const body = await readFile(file).catch(() => null);
    response.writeHead(body ? 200 : 404, { "content-type": types[extname(file)] ?? "text/plain" });
    response.end(body);
  });
  await once(server.listen(0, "127.0.0.1"), "listening");
  return server;
}

// Returns a function that sends a DevTools command, and waits for its result.
function connect(chromium) {
  const waiting = new Map();
  let lastId = 0, unread = "";
  chromium.stdio[4].setEncoding("utf8").on("data", text => {
    const messages = (unread + text).split("\0");
    unread = messages.pop();
    for (const message of messages.map(it => JSON.parse(it))) waiting.get(message.id)?.(message);
  });

  const closed = once(chromium, "close").then(() => ({ error: { message: "Chromium has closed" } }));
  return async (method, params = {}, sessionId) => {
    const id = ++lastId;
    chromium.stdio[3].write(JSON.stringify({ id, method, params, sessionId }) + "\0");
    const { result, error } = await Promise.race([new Promise(resolve => waiting.set(id, resolve)), closed]);
    waiting.delete(id);
    if (error) throw new Error(`${method}: ${error.message}`);
    return result;
  };
}

// Runs `steps` in the one tab of a new browser, whose player has never been to the site.
export async function withTab(steps) {
  const server = await serve(process.env.SITE);
  const profile = await mkdtemp(join(tmpdir(), "chromium-"));
  const chromium = spawn(
    process.env.CHROME_PATH ?? process.env.CHROME ?? "chromium",
    ["--headless", "--no-sandbox", "--mute-audio", "--remote-debugging-pipe", `--user-data-dir=${profile}`],
    { stdio: ["ignore", "ignore", "ignore", "pipe", "pipe"], timeout: 300_000 },
  );
  const closed = once(chromium, "close");
  const send = connect(chromium);
  try {
    const { targetId } = await send("Target.createTarget", { url: "about:blank" });
    const { sessionId } = await send("Target.attachToTarget", { targetId, flatten: true });
    const site = `http://127.0.0.1:${server.address().port}`;
    const tab = new Tab(site, (method, params) => send(method, params, sessionId));
    await tab.send("Emulation.setDeviceMetricsOverride", screen);
    await steps(tab);
  } finally {
    server.close();

    // It may close before it answers.
    await Promise.allSettled([send("Browser.close"), closed]);
    await rm(profile, { recursive: true, maxRetries: 5 });
  }
}

class Tab {
  constructor(site, send) { Object.assign(this, { site, send }); }

  // Calls a function in the page.
  async run(code, ...args) {
    const expression = `(${code})(...${JSON.stringify(args)})`;
    const { result, exceptionDetails } =
      await this.send("Runtime.evaluate", { expression, awaitPromise: true, returnByValue: true });
    if (exceptionDetails) throw new Error(result.description);
    return result.value;
  }

  // Waits until the page has been drawn, and each animation that has an end is over.
  settle() {
    return this.run(async () => {
      const frame = () => new Promise(requestAnimationFrame);
      do await frame(); while (!document.querySelector(".map"));
      await frame();
      for (const animation of document.getAnimations()) {
        if (animation.effect.getTiming().iterations < Infinity) animation.finish();
      }
      await frame();
    });
  }

  async visit(address) {
    await this.send("Page.navigate", { url: this.site + address });
    await this.arriveAt(this.site + address);
  }

  async back() {
    const { entries, currentIndex } = await this.send("Page.getNavigationHistory");
    const { id, url } = entries[currentIndex - 1];
    await this.send("Page.navigateToHistoryEntry", { entryId: id });
    await this.arriveAt(url);
  }

  // While one page gives way to the next, there's none to run code in.
  async arriveAt(url) {
    const deadline = Date.now() + 30_000;
    while (await this.run(() => location.href).catch(() => null) !== url) {
      if (Date.now() > deadline) throw new Error(`the tab never came to ${url}`);
      await sleep(20);
    }
    await this.settle();
  }

  // Clicks the control that has this label.
  async click(label) {
    const point = await this.run(label => {
      const control = [...document.querySelectorAll("button, label")]
        .find(it => (it.ariaLabel ?? it.textContent.trim()) === label);
      control.scrollIntoView({ block: "nearest" });
      const { x, y, width, height } = control.getBoundingClientRect();
      return { x: x + width / 2, y: y + height / 2 };
    }, label);
    for (const type of ["mousePressed", "mouseReleased"]) {
      await this.send("Input.dispatchMouseEvent", { type, ...point, button: "left", clickCount: 1 });
    }
    await this.send("Input.dispatchMouseEvent", { type: "mouseMoved", x: 0, y: 0 });
    await this.settle();
  }

  async ask(child, topic) {
    for (const label of [`Call ${child}`, `Ask ${topic}`, "Ask"]) await this.click(label);
  }

  texts(selector) {
    return this.run(selector => [...document.querySelectorAll(selector)].map(it => it.textContent), selector);
  }
}
