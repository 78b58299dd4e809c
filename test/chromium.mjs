// Drives the built page in Chromium, for the settings that Stet's test tabs don't have.
import { spawn } from "node:child_process";
import { mkdtempSync, readFileSync, rmSync } from "node:fs";
import { createServer } from "node:http";
import { tmpdir } from "node:os";
import { extname, join } from "node:path";
import { setTimeout as sleep } from "node:timers/promises";
import { inflateSync } from "node:zlib";

const types = { ".html": "text/html", ".js": "text/javascript", ".css": "text/css", ".svg": "image/svg+xml" };

async function serve(site) {
  const server = createServer((request, response) => {
    const { pathname } = new URL(request.url, "http://localhost");
    const file = join(site, pathname === "/" ? "index.html" : pathname);
    try {
      const body = readFileSync(file);
      response.writeHead(200, { "content-type": types[extname(file)] ?? "text/plain" }).end(body);
    } catch {
      response.writeHead(404).end();
    }
  });
  await new Promise(resolve => server.listen(0, "127.0.0.1", resolve));
  return server;
}

// Returns a function that sends one DevTools command, and gives its result.
function connect(browser) {
  const waiting = new Map();
  let unread = "", lastId = 0;
  browser.stdio[4].setEncoding("utf8").on("data", chunk => {
    const messages = (unread + chunk).split("\0");
    unread = messages.pop();
    for (const message of messages.map(text => JSON.parse(text))) waiting.get(message.id)?.(message);
  });

  return (method, params = {}, sessionId) => new Promise((resolve, reject) => {
    waiting.set(++lastId, ({ result, error }) => error ? reject(new Error(`${method}: ${error.message}`)) : resolve(result));
    browser.stdio[3].write(`${JSON.stringify({ id: lastId, method, params, sessionId })}\0`);
  });
}

// Chromium's quick PNGs have 8-bit channels, and give each row as its difference from the row above.
function decode(png) {
  const [width, height, channels] = [png.readUInt32BE(16), png.readUInt32BE(20), png[25] === 6 ? 4 : 3];
  const parts = [];
  for (let at = 8; at < png.length; at += 12 + png.readUInt32BE(at)) {
    if (png.toString("latin1", at + 4, at + 8) === "IDAT") parts.push(png.subarray(at + 8, at + 8 + png.readUInt32BE(at)));
  }

  const bytes = inflateSync(Buffer.concat(parts)), stride = 1 + width * channels;
  for (let y = 0; y < height; y++) {
    if (bytes[y * stride] !== 2) throw new Error(`can't read a PNG row with filter ${bytes[y * stride]}`);
    if (y > 0) for (let at = y * stride + 1; at < (y + 1) * stride; at++) bytes[at] += bytes[at - stride];
  }

  // Gives the colors in a box of the window, row by row.
  return box => {
    const colors = [];
    for (let y = Math.max(0, Math.round(box.top)); y < Math.min(height, Math.round(box.bottom)); y++) {
      for (let x = Math.max(0, Math.round(box.left)); x < Math.min(width, Math.round(box.right)); x++) {
        const at = y * stride + 1 + x * channels;
        colors.push([bytes[at], bytes[at + 1], bytes[at + 2]]);
      }
    }

    return colors;
  };
}

class Tab {
  constructor(send) { this.send = send; }

  // Calls `code` in the page.
  async run(code, ...args) {
    const { result, exceptionDetails } = await this.send("Runtime.evaluate", {
      expression: `(${code})(...${JSON.stringify(args)})`,
      awaitPromise: true,
      returnByValue: true,
    });
    if (exceptionDetails) throw new Error(exceptionDetails.exception.description);
    return result.value;
  }

  async waitFor(selector) {
    for (let tries = 0; tries < 3000; tries++) {
      // A question that's asked while one page gives way to the next gets no answer.
      if (await this.run(selector => !!document.querySelector(selector), selector).catch(() => false)) return;
      await sleep(20);
    }

    throw new Error(`nothing matches ${selector}`);
  }

  boxes(selector) {
    return this.run(selector => [...document.querySelectorAll(selector)].map(one => one.getBoundingClientRect().toJSON()), selector);
  }

  async picture() {
    const { data } = await this.send("Page.captureScreenshot", { optimizeForSpeed: true });
    return decode(Buffer.from(data, "base64"));
  }

  async reload() {
    await this.run(() => document.body.replaceChildren());
    await this.send("Page.reload");
    await this.waitFor(".tag");
  }

  async mouse(type, selector) {
    const point = await this.run(selector => {
      const { x, y, width, height } = document.querySelector(selector).getBoundingClientRect();
      return { x: x + width / 2, y: y + height / 2 };
    }, selector);
    await this.send("Input.dispatchMouseEvent", { type, ...point, button: "left", clickCount: 1 });
  }

  async click(selector) {
    await this.mouse("mousePressed", selector);
    await this.mouse("mouseReleased", selector);

    // A hover would change the looks of what was clicked.
    await this.send("Input.dispatchMouseEvent", { type: "mouseMoved", x: 0, y: 0 });
  }

  async startDrag(from, to) {
    await this.mouse("mousePressed", from);
    await this.mouse("mouseMoved", to);
  }
}

// Calls `steps` with a function that opens a tab on the site, in place of the last one.
export async function withChromium(site, steps) {
  const server = await serve(site);
  const profile = mkdtempSync(join(tmpdir(), "lion-"));
  const browser = spawn(
    process.env.CHROME ?? process.env.CHROME_PATH ?? "chromium",
    ["--headless", "--no-sandbox", "--mute-audio", "--remote-debugging-pipe", `--user-data-dir=${profile}`],
    { stdio: ["ignore", "ignore", "ignore", "pipe", "pipe"] },
  );
  const send = connect(browser);

  let targetId;
  async function open(address, media) {
    if (targetId) await send("Target.closeTarget", { targetId });
    ({ targetId } = await send("Target.createTarget", { url: "about:blank" }));
    const { sessionId } = await send("Target.attachToTarget", { targetId, flatten: true });
    const tab = new Tab((method, params) => send(method, params, sessionId));
    const features = Object.entries({ "prefers-reduced-motion": "reduce", ...media }).map(([name, value]) => ({ name, value }));
    await tab.send("Emulation.setDeviceMetricsOverride", { width: 1280, height: 800, deviceScaleFactor: 1, mobile: false });
    await tab.send("Emulation.setEmulatedMedia", { features });
    await tab.send("Page.navigate", { url: `http://127.0.0.1:${server.address().port}${address}` });
    await tab.waitFor(".tag");
    return tab;
  }

  try {
    await steps(open);
  } finally {
    const closed = new Promise(resolve => browser.on("close", resolve));
    await send("Browser.close");
    await closed;
    server.close();
    rmSync(profile, { recursive: true, force: true, maxRetries: 5 });
  }
}
