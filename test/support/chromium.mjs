// Serves the built site on the loopback address, and drives Chromium through its DevTools pipe.
import { spawn } from "node:child_process";
import { once } from "node:events";
import { mkdtempSync, readFile } from "node:fs";
import { rm } from "node:fs/promises";
import { createServer } from "node:http";
import { tmpdir } from "node:os";
import { extname, join } from "node:path";

const types = { ".html": "text/html", ".js": "text/javascript", ".css": "text/css", ".svg": "image/svg+xml" };

async function serve(site) {
  const server = createServer((request, response) => {
    const file = join(site, request.url === "/" ? "index.html" : request.url);
    readFile(file, (error, body) => {
      response.writeHead(error ? 404 : 200, { "content-type": types[extname(file)] ?? "text/plain" });
      response.end(body);
    });
  });
  await once(server.listen(0, "127.0.0.1"), "listening");
  return server;
}

// Gives `steps` a tab that's open on the site, and closes the browser afterward.
export async function withTab(site, steps) {
  const server = await serve(site);
  const profile = mkdtempSync(join(tmpdir(), "chromium-"));

  // Chromium's sandbox won't start as root.
  const flags = process.getuid() === 0 ? ["--no-sandbox"] : [];
  const browser = spawn(
    process.env.CHROME_PATH ?? "chromium",
    [...flags, "--headless", "--remote-debugging-pipe", `--user-data-dir=${profile}`],
    { stdio: ["ignore", "ignore", "ignore", "pipe", "pipe"], timeout: 300_000 },
  );
  const exited = once(browser, "exit");

  const listeners = new Map();
  const next = (key) => Promise.race([
    new Promise((resolve) => listeners.set(key, resolve)),
    exited.then(() => ({ error: { message: "Chromium has exited" } })),
  ]);

  let unread = "";
  browser.stdio[4].setEncoding("utf8").on("data", (text) => {
    const messages = (unread + text).split("\0");
    unread = messages.pop();
    for (const message of messages.map((it) => JSON.parse(it))) listeners.get(message.id ?? message.method)?.(message);
  });

  let id = 0, sessionId;
  async function send(method, params = {}) {
    browser.stdio[3].write(JSON.stringify({ id: ++id, method, params, sessionId }) + "\0");
    const { result, error } = await next(id);
    if (error) throw new Error(`${method}: ${error.message}`);
    return result;
  }

  // Calls a function in the page.
  async function run(code, ...args) {
    const expression = `(${code})(...${JSON.stringify(args)})`;
    const { result, exceptionDetails } = await send("Runtime.evaluate", { expression, awaitPromise: true, returnByValue: true });
    if (exceptionDetails) throw new Error(result.description);
    return result.value;
  }

  async function load() {
    const loaded = next("Page.loadEventFired");
    await send("Page.navigate", { url: `http://127.0.0.1:${server.address().port}/` });
    await loaded;
    await run(async () => {
      while (!document.querySelector("main")) await new Promise(requestAnimationFrame);
    });
  }

  try {
    const { targetId } = await send("Target.createTarget", { url: "about:blank" });
    ({ sessionId } = await send("Target.attachToTarget", { targetId, flatten: true }));
    await send("Page.enable");
    await load();
    await steps({ send, run, load });
  } finally {
    // Asked to close, it stops its helpers too, which would otherwise go on writing to the profile.
    browser.stdio[3].write(JSON.stringify({ id: ++id, method: "Browser.close" }) + "\0");
    await exited;
    server.close();
    await rm(profile, { recursive: true, force: true, maxRetries: 10 });
  }
}
