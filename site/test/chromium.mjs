// Serves the built site and drives Chromium, for the scripts beside this file.
import { spawn } from "node:child_process";
import { EventEmitter, once } from "node:events";
import { mkdtemp, readFile, rm } from "node:fs/promises";
import { createServer } from "node:http";
import { tmpdir } from "node:os";
import { extname, join } from "node:path";
import { setTimeout as sleep } from "node:timers/promises";

const patienceMs = 60_000;

// The site is served from a folder, since it's meant to work in any.
const folder = "/fieldwork/";

const mediaTypes = {
  ".html": "text/html",
  ".js": "text/javascript",
  ".css": "text/css",
  ".svg": "image/svg+xml",
};

// Nothing may be stored, so the browser's own cache can't stand in for the page's copy.
async function serve(request, response) {
  const name = request.url.split("?")[0].slice(folder.length) || "index.html";
  const body = await readFile(join(process.env.SITE, name)).catch(() => null);
  response.writeHead(body ? 200 : 404, {
    "content-type": mediaTypes[extname(name)] ?? "application/octet-stream",
    "cache-control": "no-store",
  });
  response.end(body);
}

// Gives `steps` a tab of a new Chromium, which is driven over its DevTools pipe, and a function that
// opens another.
export async function inChromium(profile, steps) {
  const flags = ["--headless", "--remote-debugging-pipe", `--user-data-dir=${profile}`];
  // A page that was left keeps its lock for as long as Chromium caches it for Back. That's three
  // minutes, which is cut to two seconds here.
  flags.push("--enable-features=BackForwardCacheTimeToLiveControl:time_to_live_seconds/2");
  if (process.getuid() === 0) flags.push("--no-sandbox"); // Chromium won't start as root otherwise.
  const chromium = spawn(process.env.CHROME_PATH ?? process.env.CHROME ?? "chromium", flags, {
    stdio: ["ignore", "ignore", "ignore", "pipe", "pipe"],
    timeout: 3 * patienceMs,
  });
  const exited = once(chromium, "exit");

  const waiting = [];
  const crashes = new EventEmitter();
  let unread = "";
  chromium.stdio[4].setEncoding("utf8").on("data", (text) => {
    const messages = (unread + text).split("\0");
    unread = messages.pop();
    for (const message of messages.map((it) => JSON.parse(it))) {
      if (message.method === "Inspector.targetCrashed") crashes.emit(message.sessionId);
      waiting[message.id]?.(message);
    }
  });

  async function send(method, params, sessionId) {
    const reply = new Promise((resolve) => waiting.push(resolve));
    const id = waiting.length - 1;
    chromium.stdio[3].write(`${JSON.stringify({ id, method, params, sessionId })}\0`);
    return (await Promise.race([reply, exited])).result;
  }

  async function openTab() {
    const { targetId } = await send("Target.createTarget", { url: "about:blank" });
    const { sessionId } = await send("Target.attachToTarget", { targetId, flatten: true });

    // This waits for the tab's process to end, or a tab that's opened next could be given it.
    async function crash() {
      send("Page.crash", {}, sessionId); // It never replies.
      await Promise.race([once(crashes, sessionId), exited]);
    }

    return { ...tabOf((method, params) => send(method, params, sessionId)), crash };
  }

  try {
    await steps(await openTab(), openTab);
  } finally {
    await send("Browser.close");
    await exited;
  }
}

function tabOf(send) {
  const evaluate = async (expression) =>
    (await send("Runtime.evaluate", { expression, awaitPromise: true, returnByValue: true }))?.result
      .value;

  async function until(what, expression) {
    const deadline = Date.now() + patienceMs;
    while ((await evaluate(expression)) !== true) {
      if (Date.now() > deadline) {
        throw new Error(`Expected ${what}. It shows: ${await evaluate("document.body.innerText")}`);
      }
      await sleep(100);
    }
  }

  return {
    send,
    evaluate,
    until,
    visit: (url) => send("Page.navigate", { url }),
    type: (text) => send("Input.insertText", { text }),
    sees: (text) => until(`“${text}”`, `document.body.innerText.includes(${JSON.stringify(text)})`),
    click: (label) =>
      until(
        `the button “${label}”`,
        `[...document.querySelectorAll("button")]
          .filter((it) => it.innerText.trim() === ${JSON.stringify(label)})
          .map((it) => it.click()).length === 1`,
      ),
  };
}

// Runs `steps` with the site's address, its server, and a new profile for Chromium.
export async function withSite(steps) {
  const profile = await mkdtemp(join(tmpdir(), "guide-"));
  const server = createServer(serve).listen(0, "127.0.0.1").unref();
  await once(server, "listening");
  try {
    await steps({ home: `http://127.0.0.1:${server.address().port}${folder}`, server, profile });
  } finally {
    await rm(profile, { recursive: true, force: true, maxRetries: 5 });
  }
}
