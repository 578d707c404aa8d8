#!/usr/bin/env node
// A browser that restarts its graphics gives each canvas back blank, and the page has to paint it
// again. No page test can do that to a canvas, so this drives Chromium itself. It imitates the
// restart, unless it's given --crash, which ends the graphics process and takes about a minute.
import assert from "node:assert/strict";
import { spawn } from "node:child_process";
import { once } from "node:events";
import { mkdtemp, readFile, rm } from "node:fs/promises";
import { createServer } from "node:http";
import { tmpdir } from "node:os";
import { extname, join } from "node:path";
import { setTimeout as sleep } from "node:timers/promises";
import { isDeepStrictEqual } from "node:util";

const crashes = process.argv.includes("--crash");

const types = { ".html": "text/html", ".js": "text/javascript", ".css": "text/css" };
const server = createServer(async (request, response) => {
  const path = new URL(request.url, origin).pathname.replace(/\/$/, "/index.html");
  const body = await readFile(join(process.env.SITE, path)).catch(() => null);
  response.writeHead(body ? 200 : 404, { "content-type": types[extname(path)] ?? "" }).end(body);
});

await once(server.listen(0, "127.0.0.1"), "listening");
const origin = `http://127.0.0.1:${server.address().port}`;

// A crash only loses a canvas that's accelerated, so software stands in for the graphics card.
const acceleration = [
  "--use-gl=angle", "--use-angle=swiftshader", "--enable-unsafe-swiftshader",
  "--ignore-gpu-blocklist", "--enable-gpu-rasterization", "--disable-gpu-process-crash-limit",
];

const profile = await mkdtemp(join(tmpdir(), "graphics-restart-"));
const chromium = spawn(
  process.env.CHROME_PATH ?? process.env.CHROME ?? "chromium",
  [
    "--headless", "--remote-debugging-pipe", `--user-data-dir=${profile}`,
    ...(crashes ? acceleration : []),
    ...(process.getuid() === 0 ? ["--no-sandbox"] : []),
  ],
  { stdio: ["ignore", "ignore", "ignore", "pipe", "pipe"], timeout: 600_000 },
);

const waiting = new Map();
let lastId = 0, unread = "", sessionId;
chromium.stdio[4].setEncoding("utf8").on("data", text => {
  const messages = (unread + text).split("\0");
  unread = messages.pop();
  for (const message of messages.map(it => JSON.parse(it))) waiting.get(message.id)?.(message);
});

async function send(method, params = {}) {
  const id = ++lastId;
  const target = method.startsWith("Browser.") ? {} : { sessionId };
  chromium.stdio[3].write(JSON.stringify({ id, method, params, ...target }) + "\0");
  const reply = await new Promise(resolve => waiting.set(id, resolve));
  assert.equal(reply.error, undefined, method);
  return reply.result;
}

async function inPage(code) {
  const request = { expression: `(${code})()`, returnByValue: true, awaitPromise: true };
  const { result, exceptionDetails } = await send("Runtime.evaluate", request);
  assert.equal(exceptionDetails, undefined);
  return result.value;
}

async function until(what, condition) {
  for (const end = Date.now() + 90_000; !await condition(); await sleep(250)) {
    assert.ok(Date.now() < end, `It never came true that ${what}.`);
  }
}

// The pixels are read from a copy, since a canvas that's read often stops being accelerated.
const pictures = () => inPage(() => [...document.querySelectorAll("canvas")].map(canvas => {
  const pen = new OffscreenCanvas(64, 64).getContext("2d");
  pen.imageSmoothingQuality = "high";
  pen.drawImage(canvas, 0, 0, 64, 64);
  return [...pen.getImageData(0, 0, 64, 64).data];
}));

const isPainted = picture => picture.some(it => it > 0);

function setWidth(width) {
  const screen = { width, height: 800, deviceScaleFactor: 1, mobile: false };
  return send("Emulation.setDeviceMetricsOverride", screen);
}

const seabedWidth = () => inPage(() => document.querySelector("#seabed").width);

async function repaintAt(width) {
  const before = await seabedWidth();
  await setWidth(width);
  await until("the seabed is painted again", async () => await seabedWidth() !== before);
}

async function open(address, width) {
  await setWidth(width);
  await send("Page.navigate", { url: origin + address });
  await until("the lake is painted", async () => {
    const all = await pictures();
    return all.length > 0 && all.every(isPainted);
  });

  // With acceleration, Chromium now and then shades a page's first painting a little differently
  // from all the later ones. So a resize has it painted again, and the pictures can match exactly.
  if (crashes) {
    await repaintAt(width - 10);
    await repaintAt(width);
  }
}

const imitateRestart = () => inPage(() => {
  for (const canvas of document.querySelectorAll("canvas")) {
    canvas.dispatchEvent(new Event("contextlost"));
    canvas.getContext("2d").reset();
    canvas.dispatchEvent(new Event("contextrestored"));
  }
});

async function crashGraphics() {
  await inPage(() => {
    window.blank = new Set(document.querySelectorAll("canvas"));
    blank.forEach(it => it.addEventListener("contextrestored", () => blank.delete(it)));
  });

  await send("Browser.crashGpuProcess");
  await until("the browser gives the canvases back", () => inPage(() => blank.size === 0));
}

const words = () => inPage(() => document.body.innerText);

async function press(...keys) {
  for (const key of keys) {
    for (const type of ["keyDown", "keyUp"]) await send("Input.dispatchKeyEvent", { type, key });
  }
}

// Every canvas has to show what it did before, whichever there are and however they're painted.
async function checkRestart(scene) {
  await inPage(async () => {
    for (let frame = 0; frame < 2; frame++) await new Promise(requestAnimationFrame);
  });

  const before = [await pictures(), await words()];
  await (crashes ? crashGraphics() : imitateRestart());
  await until(`the page is as it was, with ${scene}`, async () => {
    return isDeepStrictEqual([await pictures(), await words()], before);
  });
}

try {
  const { targetId } = await send("Target.createTarget", { url: "about:blank" });
  ({ sessionId } = await send("Target.attachToTarget", { targetId, flatten: true }));

  // Each frame is slow in software, and at the usual rate they would pile up.
  await send("Page.enable");
  await send("Page.addScriptToEvaluateOnNewDocument", {
    source: `{
      const request = requestAnimationFrame;
      requestAnimationFrame = paint => setTimeout(() => request(paint), 250);
    }`,
  });

  // The picture then holds still.
  const features = [{ name: "prefers-reduced-motion", value: "reduce" }];
  await send("Emulation.setEmulatedMedia", { features });

  for (const width of [1200, 390]) {
    await open("/?lake=nursery", width);
    await checkRestart(`The Nursery, ${width} pixels wide`);
    await checkRestart("The Nursery, a second time");
  }

  // The eels begin on a fit in this lake, so a nudge finds it.
  await open("/?lake=wild.square.2799", 390);
  await press("w", "r", ...Array(5).fill("ArrowUp"), "1", "2");
  assert.match(await words(), /Slide a pinned eel.*Found 1 of/s);
  await checkRestart("a find, two pins and their tracks");

  await inPage(() => {
    [...document.querySelectorAll("button")].find(it => it.innerText === "Draw a lake").click();
  });

  await press("c", "ArrowRight", "ArrowRight", "c", "ArrowDown");
  assert.match(await words(), /Draw a loop/);
  await checkRestart("a drawing");
} finally {
  await Promise.all([once(chromium, "close"), send("Browser.close")]);
  server.close();

  // Chromium's helpers may still be writing there.
  await rm(profile, { recursive: true, force: true, maxRetries: 10 });
}
