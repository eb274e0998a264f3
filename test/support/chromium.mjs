// Serves the built site, and drives Chromium over its DevTools pipe.
import { spawn } from "node:child_process";
import { EventEmitter, once } from "node:events";
import { existsSync, mkdtempSync, readFile } from "node:fs";
import { rm } from "node:fs/promises";
import { createServer } from "node:http";
import { tmpdir } from "node:os";
import { delimiter, extname, join } from "node:path";
import * as pageHelpers from "./page.mjs";

const timeLimit = 240_000;
const contentTypes = { ".html": "text/html", ".js": "text/javascript", ".css": "text/css" };

function findChromium() {
  const onPath = process.env.PATH.split(delimiter).flatMap((folder) =>
    ["chromium", "chromium-browser", "google-chrome"].map((name) => join(folder, name)),
  );
  const found = process.env.CHROME_PATH || onPath.find(existsSync);
  if (!found) throw new Error("Chromium isn't on PATH, and CHROME_PATH isn't set.");
  return found;
}

async function serve(site) {
  const server = createServer((request, response) => {
    const path = new URL(request.url, "http://127.0.0.1").pathname.replace(/\/$/, "/index.html");
    readFile(join(site, path), (error, body) => {
      const type = contentTypes[extname(path)] ?? "application/octet-stream";
      response.writeHead(error ? 404 : 200, { "content-type": type }).end(body);
    });
  });
  await once(server.listen(0, "127.0.0.1"), "listening");
  return server;
}

// `heard` emits each event by its name, and each reply by its request's number.
function connect(browser) {
  const heard = new EventEmitter();
  let unread = "", lastId = 0;
  browser.stdio[4].setEncoding("utf8").on("data", (text) => {
    const messages = (unread + text).split("\0");
    unread = messages.pop();
    for (const message of messages.map((each) => JSON.parse(each))) {
      heard.emit(message.method ?? `${message.id}`, message);
    }
  });

  async function send(method, params = {}, sessionId) {
    const id = ++lastId;
    browser.stdio[3].write(JSON.stringify({ id, method, params, sessionId }) + "\0");
    const [reply] = await once(heard, `${id}`);
    if (reply.error) throw new Error(`${method}: ${reply.error.message}`);
    return reply.result;
  }

  return { send, heard };
}

async function openTab({ send, heard }, origin, downloadPath) {
  const { targetId } = await send("Target.createTarget", { url: "about:blank" });
  const { sessionId } = await send("Target.attachToTarget", { targetId, flatten: true });
  await send("Page.enable", {}, sessionId);
  const saving = { behavior: "allow", downloadPath, eventsEnabled: true };
  await send("Browser.setDownloadBehavior", saving);

  async function evaluate(expression) {
    const options = { expression, awaitPromise: true, returnByValue: true, userGesture: true };
    const { result, exceptionDetails } = await send("Runtime.evaluate", options, sessionId);
    if (exceptionDetails) throw new Error(exceptionDetails.exception.description);
    return result.value;
  }

  // Gives the present page each function that a module exports, under the same name.
  async function define(module) {
    const members = Object.entries(module).map(([name, code]) => `${name}: ${code}`);
    await evaluate(`void Object.assign(globalThis, { ${members.join(", ")} })`);
  }

  return {
    define,

    async visit(address) {
      const loaded = once(heard, "Page.loadEventFired");
      await send("Page.navigate", { url: new URL(address, origin).href }, sessionId);
      await loaded;
      await define(pageHelpers);
    },

    // Runs a function in the page, where it can use only its arguments, the page's own names and
    // those that have been defined there.
    run: (code, ...values) => evaluate(`(${code})(...${JSON.stringify(values)})`),

    async reduceMotion() {
      const features = [{ name: "prefers-reduced-motion", value: "reduce" }];
      await send("Emulation.setEmulatedMedia", { features }, sessionId);
    },

    async refuseClipboard() {
      const permission = { name: "clipboard-write" };
      await send("Browser.setPermission", { permission, setting: "denied", origin });
    },

    async resize(width, height) {
      const screen = { width, height, deviceScaleFactor: 1, mobile: false };
      await send("Emulation.setDeviceMetricsOverride", screen, sessionId);
    },

    // This is the default that a person sets in the browser, which isn't the same as zooming.
    async setFontSize(standard) {
      await send("Page.setFontSizes", { fontSizes: { standard } }, sessionId);
    },

    // A phone's buttons are larger, and its scroll bars take no room.
    async useTouch() {
      await send("Emulation.setTouchEmulationEnabled", { enabled: true }, sessionId);
      await send("Emulation.setScrollbarsHidden", { hidden: true }, sessionId);
    },

    async swipeUp(x, y, distance) {
      const touch = (type, ...touchPoints) =>
        send("Input.dispatchTouchEvent", { type, touchPoints }, sessionId);
      await touch("touchStart", { x, y });
      for (let moved = 10; moved <= distance; moved += 10) {
        await touch("touchMove", { x, y: y - moved });
      }
      await touch("touchEnd");
    },

    // This puts in each letter as an input method does, with no key press.
    async insertLetters(words) {
      for (const text of words) await send("Input.insertText", { text }, sessionId);
    },

    // `clickCount` is 2 for the second click of a double click.
    async click(x, y, clickCount = 1) {
      await send("Input.dispatchMouseEvent", { type: "mouseMoved", x, y }, sessionId);
      for (const type of ["mousePressed", "mouseReleased"]) {
        await send("Input.dispatchMouseEvent", { type, x, y, button: "left", clickCount }, sessionId);
      }
    },

    async tap(x, y) {
      await send("Input.dispatchTouchEvent", { type: "touchStart", touchPoints: [{ x, y }] }, sessionId);
      await send("Input.dispatchTouchEvent", { type: "touchEnd", touchPoints: [] }, sessionId);
    },

    async pressKeys(words) {
      for (const key of words) {
        await send("Input.dispatchKeyEvent", { type: "keyDown", key, text: key }, sessionId);
        await send("Input.dispatchKeyEvent", { type: "keyUp", key }, sessionId);
      }
    },

    async pressTab() {
      for (const type of ["rawKeyDown", "keyUp"]) {
        const event = { type, key: "Tab", windowsVirtualKeyCode: 9 };
        await send("Input.dispatchKeyEvent", event, sessionId);
      }
    },

    // The window as a PNG, in base 64.
    async screenshot() {
      return (await send("Page.captureScreenshot", {}, sessionId)).data;
    },

    // The path of the next file that the page saves.
    async nextDownload() {
      const saved = new Promise((resolve) => {
        heard.removeAllListeners("Browser.downloadProgress");
        heard.on("Browser.downloadProgress", ({ params }) => {
          if (params.state === "completed") resolve();
        });
      });
      const [{ params }] = await once(heard, "Browser.downloadWillBegin");
      await saved;
      return join(downloadPath, params.suggestedFilename);
    },
  };
}

export async function withTab(site, steps) {
  const program = findChromium();
  const folder = mkdtempSync(join(tmpdir(), "ocean-"));
  const server = await serve(site);

  // Chromium's sandbox won't start as root, and this opens nothing but our own files.
  const flags = ["--headless", "--no-sandbox", "--remote-debugging-pipe"];
  const profile = `--user-data-dir=${folder}`;
  const stdio = ["ignore", "ignore", "ignore", "pipe", "pipe"];
  const browser = spawn(program, [...flags, profile], { stdio, timeout: timeLimit });
  const connection = connect(browser);
  const closed = once(browser, "close");
  const stopped = closed.then(() => Promise.reject(new Error("Chromium stopped or timed out.")));
  try {
    const origin = `http://127.0.0.1:${server.address().port}`;
    await Promise.race([openTab(connection, origin, join(folder, "saved")).then(steps), stopped]);
  } finally {
    connection.send("Browser.close");
    await closed;
    server.close();
    await rm(folder, { recursive: true, force: true, maxRetries: 10 });
  }
}
