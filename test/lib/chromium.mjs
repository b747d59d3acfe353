// Opens the built site in Chromium, for what a page test can't do.
import { spawn } from "node:child_process";
import { once } from "node:events";
import fs from "node:fs";
import http from "node:http";
import os from "node:os";
import path from "node:path";
import { setTimeout as pause } from "node:timers/promises";

const types = { ".html": "text/html", ".js": "text/javascript", ".css": "text/css" };

function serve(request, response) {
  const file = path.join(process.env.SITE, request.url === "/" ? "index.html" : request.url);
  if (!fs.existsSync(file)) return response.writeHead(404).end();
  response.writeHead(200, { "content-type": types[path.extname(file)] ?? "image/svg+xml" });
  response.end(fs.readFileSync(file));
}

// Runs `steps` on a first visit, on a device that's on UTC and whose clock says `start`.
export async function withPage(start, steps) {
  const server = http.createServer(serve).listen(0, "127.0.0.1");
  const profile = fs.mkdtempSync(path.join(os.tmpdir(), "night-report-"));
  const flags = ["--headless", "--remote-debugging-pipe", "--window-size=1280,1000"];
  flags.push(`--user-data-dir=${profile}`);

  // Chromium won't start as root with its sandbox on.
  if (process.getuid() === 0) flags.push("--no-sandbox");
  const browser = spawn(process.env.CHROME_PATH ?? "chromium", flags, {
    stdio: ["ignore", "ignore", "ignore", "pipe", "pipe"],
    env: { ...process.env, TZ: "UTC" },
  });

  const waiting = [];
  let unread = "";
  browser.stdio[4].setEncoding("utf8").on("data", (text) => {
    const messages = (unread + text).split("\0");
    unread = messages.pop();
    for (const message of messages.map((it) => JSON.parse(it))) waiting[message.id]?.(message);
  });

  let sessionId;
  async function send(method, params = {}) {
    const reply = await new Promise((resolve) => {
      const id = waiting.push(resolve) - 1;
      browser.stdio[3].write(JSON.stringify({ id, method, params, sessionId }) + "\0");
    });
    if (reply.error) throw new Error(`${method}: ${reply.error.message}`);
    return reply.result;
  }

  const run = async (expression) =>
    (await send("Runtime.evaluate", { expression, returnByValue: true })).result.value;

  // The wait is far shorter than the page's timer of a minute, so that never comes to the rescue.
  async function until(expression) {
    for (let tries = 0; tries < 100; tries++) {
      const value = await run(expression);
      if (value) return value;
      await pause(100);
    }
    throw new Error(`this never came true: ${expression}`);
  }

  // Presses the button, or the field's label, that has this text.
  async function click(text) {
    const place = await until(`{
      const target = [...document.querySelectorAll("button:enabled, label")]
        .find((it) => it.textContent.trim() === ${JSON.stringify(text)});
      target?.scrollIntoView({ block: "center", behavior: "instant" });
      const box = target?.getBoundingClientRect();
      box && { x: box.x + box.width / 2, y: box.y + box.height / 2 }
    }`);
    for (const type of ["mousePressed", "mouseReleased"]) {
      await send("Input.dispatchMouseEvent", { type, ...place, button: "left", clickCount: 1 });
    }
    await pause(300);
  }

  const type = (text) => send("Input.insertText", { text });

  async function log(...lines) {
    await click("Type several lines");
    await type(lines.join("\n"));
    await click(lines.length === 1 ? "Add 1 entry" : `Add ${lines.length} entries`);
  }

  try {
    const { targetId } = await send("Target.createTarget", { url: "about:blank" });
    ({ sessionId } = await send("Target.attachToTarget", { targetId, flatten: true }));
    await send("Page.enable");
    await send("Page.addScriptToEvaluateOnNewDocument", {
      source: `{
        const real = Date.now;
        window.clockAhead = ${Date.parse(start)} - real();
        Date.now = () => real() + clockAhead;
      }`,
    });
    await send("Page.navigate", { url: `http://127.0.0.1:${server.address().port}/` });
    await steps({ send, run, until, click, type, log });
  } finally {
    sessionId = undefined;
    send("Browser.close");
    await once(browser, "exit");
    server.close();
    fs.rmSync(profile, { recursive: true, maxRetries: 10 });
  }
}
