// Serves the built site on the loopback address, and drives Chromium by its DevTools protocol.
// Stet's page tests can't read an SVG's pixels or split a page into sheets of paper, and this can.
import { spawn } from "node:child_process";
import { once } from "node:events";
import { mkdtemp, readFile, rm } from "node:fs/promises";
import { createServer } from "node:http";
import { tmpdir } from "node:os";
import { extname, join } from "node:path";
import { setTimeout as sleep } from "node:timers/promises";
import { decodePng } from "./png.mjs";

const timeLimit = 300_000;
const contentTypes = { ".html": "text/html", ".css": "text/css", ".js": "text/javascript" };

// Calls `steps` with a tab that has the page open, and then stops all that it started.
export async function withTab(steps) {
  const server = await serve(process.env.SITE);
  const profile = await mkdtemp(join(tmpdir(), "maze-"));
  const flags = ["--headless", "--remote-debugging-pipe", "--disable-background-networking"];
  if (process.env.STET_NO_BROWSER_SANDBOX === "1") flags.push("--no-sandbox");
  const browser = spawn(
    process.env.CHROME_PATH || "chromium",
    [...flags, `--user-data-dir=${profile}`],
    { stdio: ["ignore", "ignore", "ignore", "pipe", "pipe"], timeout: timeLimit },
  );
  const closed = once(browser, "close");

  try {
    const send = connect(browser);
    const { targetId } = await send("Target.createTarget", { url: "about:blank" });
    const { sessionId } = await send("Target.attachToTarget", { targetId, flatten: true });
    const tab = new Tab((method, params) => send(method, params, sessionId), server.address().port);
    await tab.open();
    await steps(tab);
  } finally {
    browser.kill();
    await closed;
    server.close();
    await rm(profile, { recursive: true, force: true, maxRetries: 10 });
  }
}

async function serve(folder) {
  const server = createServer(async (request, response) => {
    const { pathname } = new URL(request.url, "http://127.0.0.1");
    const file = join(folder, pathname === "/" ? "index.html" : pathname);
    const body = await readFile(file).catch(() => null);
    const type = contentTypes[extname(file)] ?? "application/octet-stream";
    response.writeHead(body ? 200 : 404, { "content-type": type }).end(body);
  });
  await once(server.listen(0, "127.0.0.1"), "listening");
  return server;
}

// Returns a function that sends one command, and waits for its result.
function connect(browser) {
  const waiting = new Map();
  let lastId = 0;
  let unread = "";
  browser.stdio[4].setEncoding("utf8").on("data", (text) => {
    const messages = (unread + text).split("\0");
    unread = messages.pop();
    for (const reply of messages.map((it) => JSON.parse(it))) waiting.get(reply.id)?.(reply);
  });
  browser.on("close", () => waiting.forEach((answer) => answer({ error: { message: "stopped" } })));

  return async (method, params, sessionId) => {
    const id = ++lastId;
    browser.stdio[3].write(`${JSON.stringify({ id, method, params, sessionId })}\0`);
    const { result, error } = await new Promise((answer) => waiting.set(id, answer));
    waiting.delete(id);
    if (error) throw new Error(`Chromium's ${method}: ${error.message}`);
    return result;
  };
}

class Tab {
  constructor(send, port) {
    this.send = send;
    this.visits = 0;
    this.origin = `http://127.0.0.1:${port}`;
  }

  async open() {
    // It's tall enough to show both printed sheets without scrolling.
    await this.resize(1280, 1800);
    await this.emulate();
    await this.visit();
  }

  async resize(width, height, { mobile = false } = {}) {
    await this.send("Emulation.setDeviceMetricsOverride", { width, height, deviceScaleFactor: 1, mobile });
  }

  // Animations are always off, so that a maze is whole as soon as it's drawn.
  async emulate({ media = "", scheme = "light" } = {}) {
    const features = [
      { name: "prefers-reduced-motion", value: "reduce" },
      { name: "prefers-color-scheme", value: scheme },
    ];
    await this.send("Emulation.setEmulatedMedia", { media, features });
  }

  // Runs a function in the page, so it can use only its arguments and the page's own names.
  async run(code, ...args) {
    const expression = `(${code})(...${JSON.stringify(args)})`;
    const options = { expression, awaitPromise: true, returnByValue: true, userGesture: true };
    const { result, exceptionDetails } = await this.send("Runtime.evaluate", options);
    if (exceptionDetails) throw new Error(result.description);
    return result.value;
  }

  async until(condition, ...args) {
    for (let tries = 0; !(await this.run(condition, ...args)); tries++) {
      if (tries === 600) throw new Error(`This never became true: ${condition}`);
      await sleep(50);
    }
  }

  // Each visit has a query of its own, since a new fragment alone wouldn't load the page afresh.
  async visit(fragment = "") {
    const query = `?visit=${++this.visits}`;
    await this.send("Page.navigate", { url: `${this.origin}/${query}${fragment}` });
    await this.until(
      (query) =>
        location.search === query &&
        document.readyState === "complete" &&
        document.querySelector("main") !== null,
      query,
    );
  }

  // Opens the page as someone would who had saved these values on an earlier visit.
  async restore(saved) {
    for (const [key, value] of Object.entries(saved)) {
      await this.run((key, text) => localStorage.setItem(key, text), key, JSON.stringify(value));
    }
    await this.visit();
  }

  async click(label) {
    await this.run(async (label) => {
      const buttons = [...document.querySelectorAll("button")];
      buttons.find((it) => (it.ariaLabel ?? it.textContent) === label).click();
      await new Promise(requestAnimationFrame);
    }, label);
  }

  // What the panel says of the line, or of the trail.
  note() {
    return this.run(() => document.querySelector(".panel .note").textContent);
  }

  // A function from a place on the sheet to where it is on the screen, as that's zoomed just now.
  async sheetToScreen() {
    const { left, top, width } = await this.run(() => {
      const { x, y, width } = document.querySelector(".board > svg").getBoundingClientRect();
      return { left: x - visualViewport.offsetLeft, top: y - visualViewport.offsetTop, width };
    });
    return ([across, down]) => ({ x: left + (across * width) / 960, y: top + (down * width) / 960 });
  }

  // Sends an event from a mouse or a stylus, at a place on the sheet.
  async point(type, place, pointerType = "mouse") {
    const toScreen = await this.sheetToScreen();
    await this.send("Input.dispatchMouseEvent", {
      type,
      ...toScreen(place),
      button: "left",
      buttons: type === "mouseReleased" ? 0 : 1,
      clickCount: 1,
      pointerType,
    });
  }

  // A picture of an element, about `width` pixels wide. It's a function from a position, as shares
  // of the element's width and height, to the red, green and blue that show there.
  async picture(selector, width) {
    const box = await this.run((selector) => {
      const { x, y, width, height } = document.querySelector(selector).getBoundingClientRect();
      return { x: x + scrollX, y: y + scrollY, width, height };
    }, selector);
    const scale = Math.ceil(width / box.width);

    // Chromium draws an SVG from the whole pixel that's nearest to its corner.
    const [x, y] = [Math.round(box.x), Math.round(box.y)];
    const clip = { x, y, width: Math.ceil(box.width), height: Math.ceil(box.height), scale };
    const shot = await this.send("Page.captureScreenshot", { clip, optimizeForSpeed: true });
    const pixelAt = decodePng(Buffer.from(shot.data, "base64"));
    return (across, down) =>
      pixelAt(Math.floor(across * box.width * scale), Math.floor(down * box.height * scale));
  }

  // `paper` is a width and a height in inches.
  async pdf([paperWidth, paperHeight], pageRanges = "") {
    const { data } = await this.send("Page.printToPDF", { paperWidth, paperHeight, pageRanges });
    return Buffer.from(data, "base64");
  }
}
