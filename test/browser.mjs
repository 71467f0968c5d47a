// Opens the built site in Chromium, for what a page test can't do, such as hear it or change its font.
import { spawn } from "node:child_process";
import { EventEmitter, once } from "node:events";
import { mkdtemp, readFile, rm } from "node:fs/promises";
import { createServer } from "node:http";
import { tmpdir } from "node:os";
import { extname, join } from "node:path";

const contentTypes = { ".html": "text/html", ".css": "text/css", ".js": "text/javascript" };

// Calls `work` with a tab, and then closes the browser and the server.
export async function withTab(work, extraFlags = []) {
  const server = await serve(process.env.SITE ?? "site/tmp/site");
  const profile = await mkdtemp(join(tmpdir(), "maestro-"));
  const chromium = launch(profile, extraFlags);
  const closed = once(chromium, "close");
  try {
    await work(await openTab(connect(chromium), `http://127.0.0.1:${server.address().port}/`));
  } finally {
    chromium.kill();
    server.close();
    await closed;
    await rm(profile, { recursive: true, maxRetries: 10 });
  }
}

async function serve(folder) {
  const server = createServer(async (request, response) => {
    const { pathname } = new URL(request.url, "http://127.0.0.1");
    const file = join(folder, pathname === "/" ? "index.html" : pathname);
    const body = await readFile(file).catch(() => null);
    const type = contentTypes[extname(file)] ?? "application/octet-stream";
    response.writeHead(body ? 200 : 404, { "content-type": type }).end(body);
  });
  await once(server.listen(0, "127.0.0.1"), "listening");
  return server;
}

function launch(profile, extraFlags) {
  const { CHROME, CHROME_PATH, STET_NO_BROWSER_SANDBOX } = process.env;
  const flags = ["--headless", "--remote-debugging-pipe", "--disable-background-networking"];
  flags.push(...extraFlags);

  // As in Stet's own tests, the sandbox stays on unless whoever runs them has turned it off.
  if (STET_NO_BROWSER_SANDBOX === "1") flags.push("--no-sandbox");
  return spawn(CHROME ?? CHROME_PATH ?? "chromium", [...flags, `--user-data-dir=${profile}`], {
    stdio: ["ignore", "ignore", "ignore", "pipe", "pipe"],
    timeout: 300_000,
  });
}

// The DevTools protocol is JSON, with a zero byte after each message.
function connect(chromium) {
  const messages = new EventEmitter();
  let unread = "";
  let lastId = 0;
  chromium.stdio[4].setEncoding("utf8").on("data", (text) => {
    const parts = (unread + text).split("\0");
    unread = parts.pop();
    for (const message of parts.map((part) => JSON.parse(part))) {
      messages.emit(message.method ?? `reply ${message.id}`, message);
    }
  });

  async function send(method, params, sessionId) {
    const id = ++lastId;
    chromium.stdio[3].write(JSON.stringify({ id, method, params, sessionId }) + "\0");
    const [{ result, error }] = await once(messages, `reply ${id}`);
    if (error) throw new Error(`${method}: ${error.message}`);
    return result;
  }

  return { send, messages };
}

async function openTab(browser, url) {
  const { targetId } = await browser.send("Target.createTarget", { url: "about:blank" });
  const { sessionId } = await browser.send("Target.attachToTarget", { targetId, flatten: true });
  const send = (method, params) => browser.send(method, params, sessionId);
  await send("Page.enable");
  for (const file of ["in_page.js", "looking.js"]) {
    const source = await readFile(new URL(file, import.meta.url), "utf8");
    await send("Page.addScriptToEvaluateOnNewDocument", { source });
  }

  await send("Emulation.setScrollbarsHidden", { hidden: true });
  await send("Emulation.setEmulatedMedia", {
    features: [{ name: "prefers-reduced-motion", value: "reduce" }],
  });

  return {
    // Sends a command of the DevTools protocol.
    send,

    // Runs a function in the page, where it sees only its arguments, in_page.js and looking.js.
    async run(code, ...args) {
      const { result, exceptionDetails } = await send("Runtime.evaluate", {
        expression: `(${code})(...${JSON.stringify(args)})`,
        awaitPromise: true,
        returnByValue: true,
      });
      if (exceptionDetails) throw new Error(result.description);
      return result.value;
    },

    async visit(address) {
      const loaded = once(browser.messages, "Page.loadEventFired");
      await send("Page.navigate", { url: address });
      await loaded;
    },

    async load() {
      await this.visit(url);
      await this.run(async () => {
        while (!document.querySelector(".keyboard")) await nextFrame();
      });
    },

    // Goes Back for -1, and Forward for 1.
    async go(steps) {
      const { currentIndex, entries } = await send("Page.getNavigationHistory");
      const arrived = once(browser.messages, "Page.frameNavigated");
      await send("Page.navigateToHistoryEntry", { entryId: entries[currentIndex + steps].id });
      await arrived;
      await this.run(() => new Promise(requestAnimationFrame));
    },

    wait(milliseconds) {
      return this.run((time) => wait(time), milliseconds);
    },

    // Clicks the button that has these words, with no pointer, and then waits.
    async click(words, milliseconds) {
      await this.run((words) => findButton(words).click(), words);
      await this.wait(milliseconds);
    },

    resize(width, height) {
      const screen = { width, height, deviceScaleFactor: 1, mobile: false };
      return send("Emulation.setDeviceMetricsOverride", screen);
    },
  };
}
