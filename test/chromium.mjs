// Opens the built page in Chromium, for the scripts that need what a page test can't do.
import { spawn, spawnSync } from "node:child_process";
import { once } from "node:events";
import { mkdtemp, readFile, rm } from "node:fs/promises";
import { createServer } from "node:http";
import { tmpdir } from "node:os";
import { extname, join } from "node:path";

const types = { ".html": "text/html", ".js": "text/javascript", ".svg": "image/svg+xml" };

async function serve(site) {
  const server = createServer(async (request, response) => {
    const { pathname } = new URL(request.url, "http://127.0.0.1");
    const file = join(site, pathname === "/" ? "index.html" : pathname);
    const body = await readFile(file).catch(() => null);
    response.writeHead(body ? 200 : 404, { "content-type": types[extname(file)] ?? "text/plain" });
    response.end(body);
  });
  await once(server.listen(0, "127.0.0.1"), "listening");
  return server;
}

function launch(profile) {
  const { CHROME, CHROME_PATH } = process.env;
  const program = [CHROME, CHROME_PATH, "chromium", "chromium-browser", "google-chrome"]
    .find((name) => name && spawnSync(name, ["--version"]).status === 0);
  if (!program) throw new Error("Chromium isn't on the PATH");
  const flags = ["--headless", "--remote-debugging-pipe", `--user-data-dir=${profile}`];

  // Root can't have Chromium's sandbox. Only this project's own page is opened.
  if (process.getuid?.() === 0) flags.push("--no-sandbox");
  return spawn(program, flags, { stdio: ["ignore", "ignore", "ignore", "pipe", "pipe"] });
}

// Returns a function that sends a command of the DevTools protocol, and gives its answer.
function connect(chromium) {
  const waiting = new Map();
  let unread = "", lastId = 0;
  chromium.stdio[4].setEncoding("utf8").on("data", (data) => {
    const messages = (unread + data).split("\0");
    unread = messages.pop();
    for (const message of messages.map((text) => JSON.parse(text))) waiting.get(message.id)?.(message);
  });
  return (method, params, sessionId) => new Promise((resolve, reject) => {
    waiting.set(++lastId, ({ result, error }) => error ? reject(new Error(error.message)) : resolve(result));
    chromium.stdio[3].write(JSON.stringify({ id: lastId, method, params, sessionId }) + "\0");
  });
}

// The page is given frames only by `tab.wait`, so that a slow machine sees just what a fast one does.
function holdFrames() {
  let callbacks = [], now = 0;
  window.requestAnimationFrame = (callback) => callbacks.push(callback);
  window.nextFrame = async (milliseconds) => {
    now += milliseconds;
    for (const callback of callbacks.splice(0)) callback(now);
    await new Promise((resolve) => setTimeout(resolve));
  };
}

export async function withTab(steps) {
  const server = await serve(process.env.SITE);
  const profile = await mkdtemp(join(tmpdir(), "cord-"));
  const chromium = launch(profile);
  const exited = once(chromium, "exit");
  const send = connect(chromium);
  try {
    const { targetId } = await send("Target.createTarget", { url: "about:blank" });
    const { sessionId } = await send("Target.attachToTarget", { targetId, flatten: true });
    const tab = {
      send: (method, params) => send(method, params, sessionId),

      // Calls a function in the page.
      async run(code, ...args) {
        const expression = `(${code})(...${JSON.stringify(args)})`;
        const answer = await tab.send("Runtime.evaluate", { expression, awaitPromise: true, returnByValue: true });
        if (answer.exceptionDetails) throw new Error(answer.exceptionDetails.exception.description);
        return answer.result.value;
      },

      async visit(address) {
        await tab.send("Page.navigate", { url: `http://127.0.0.1:${server.address().port}${address}` });
        while (!(await tab.run(() => document.querySelector("canvas") !== null)));
        await tab.wait(0.2);
      },

      async wait(seconds) {
        for (let i = 0; i < Math.round(10 * seconds); i++) await tab.run(() => nextFrame(100));
      },

      resize: (width, height) =>
        tab.send("Emulation.setDeviceMetricsOverride", { width, height, deviceScaleFactor: 1, mobile: false }),
    };
    await tab.send("Page.enable");
    await tab.send("Page.addScriptToEvaluateOnNewDocument", { source: `(${holdFrames})()` });
    await tab.resize(1280, 800);
    await steps(tab);
  } finally {
    send("Browser.close");
    await exited;
    server.close();
    await rm(profile, { recursive: true, force: true, maxRetries: 5 });
  }
}
