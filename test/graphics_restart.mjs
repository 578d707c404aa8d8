#!/usr/bin/env node
// Ends Chromium's graphics process under the built site, which no page test can do. The browser then
// gives each canvas back blank, and the page has to paint it again.
import assert from "node:assert/strict";
import { spawn } from "node:child_process";
import { once } from "node:events";
import { mkdtempSync, rmSync } from "node:fs";
import { readFile } from "node:fs/promises";
import { createServer } from "node:http";
import { tmpdir } from "node:os";
import { extname, join } from "node:path";
import { setTimeout as sleep } from "node:timers/promises";

const types = { ".html": "text/html", ".js": "text/javascript", ".css": "text/css" };
const server = createServer(async (request, response) => {
  const path = new URL(request.url, process.env.URL).pathname.replace(/\/$/, "/index.html");
  const body = await readFile(join(process.env.SITE, path)).catch(() => null);
  response.writeHead(body ? 200 : 404, { "content-type": types[extname(path)] ?? "" }).end(body);
}).listen(process.env.PORT, "127.0.0.1");

// Only an accelerated canvas is lost, so the graphics card is stood in for by software.
const profile = mkdtempSync(join(tmpdir(), "graphics-restart-"));
const chromium = spawn(
  process.env.CHROME_PATH ?? process.env.CHROME ?? "chromium",
  [
    "--headless", "--remote-debugging-pipe", `--user-data-dir=${profile}`,
    "--use-gl=angle", "--use-angle=swiftshader", "--enable-unsafe-swiftshader",
    "--ignore-gpu-blocklist", "--enable-gpu-rasterization", "--disable-gpu-process-crash-limit",
    ...(process.getuid() === 0 ? ["--no-sandbox"] : []),
  ],
  { stdio: ["ignore", "ignore", "ignore", "pipe", "pipe"], timeout: 300_000 },
);

const waiting = new Map();
let lastId = 0, unread = "", sessionId;
chromium.stdio[4].setEncoding("utf8").on("data", text => {
  const messages = (unread + text).split("\0");
  unread = messages.pop();
  for (const message of messages.map(it => JSON.parse(it))) waiting.get(message.id)?.(message);
});

async function send(method, params = {}) {
  const id = ++lastId;
  const message = { id, method, params, sessionId: method.startsWith("Browser.") ? undefined : sessionId };
  chromium.stdio[3].write(JSON.stringify(message) + "\0");
  const reply = await new Promise(resolve => waiting.set(id, resolve));
  assert.equal(reply.error, undefined, method);
  return reply.result;
}

async function inPage(code) {
  const { result, exceptionDetails } =
    await send("Runtime.evaluate", { expression: `(${code})()`, returnByValue: true, awaitPromise: true });
  assert.equal(exceptionDetails, undefined);
  return result.value;
}

async function until(what, condition) {
  for (const end = Date.now() + 30_000; !await condition(); await sleep(100)) {
    assert.ok(Date.now() < end, `It never came true that ${what}.`);
  }
}

// The pixels are read from a copy, since a canvas that's read often stops being accelerated.
const pictures = () => inPage(() => [...document.querySelectorAll("canvas")].map(canvas => {
  const pen = new OffscreenCanvas(64, 64).getContext("2d");
  pen.imageSmoothingQuality = "high";
  pen.drawImage(canvas, 0, 0, 64, 64);
  return [...pen.getImageData(0, 0, 64, 64).data];
}));

const isPainted = picture => picture.some(it => it > 0);

async function open(address, width) {
  await send("Emulation.setDeviceMetricsOverride", { width, height: 800, deviceScaleFactor: 1, mobile: false });
  await send("Page.navigate", { url: process.env.URL + address });
  await until("the lake is painted", async () => {
    const all = await pictures();
    return all.length > 0 && all.every(isPainted);
  });
}

async function restartGraphics() {
  await inPage(() => {
    window.blank = new Set(document.querySelectorAll("canvas"));
    for (const canvas of blank) canvas.addEventListener("contextrestored", () => blank.delete(canvas));
  });

  await send("Browser.crashGpuProcess");
  await until("the browser gives the canvases back", () => inPage(() => blank.size === 0));
}

try {
  const { targetId } = await send("Target.createTarget", { url: "about:blank" });
  ({ sessionId } = await send("Target.attachToTarget", { targetId, flatten: true }));

  // The picture then holds still.
  await send("Emulation.setEmulatedMedia", { features: [{ name: "prefers-reduced-motion", value: "reduce" }] });

  await open("/?lake=nursery", 1200);
  await restartGraphics();
  await until("the seabed is back", async () => isPainted((await pictures())[0]));
} finally {
  chromium.kill();
  await once(chromium, "close");
  server.close();
  rmSync(profile, { recursive: true, force: true, maxRetries: 5 });
}
