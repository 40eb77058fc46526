// Opens the built page in Chromium, for what a page test can't see: sheets of paper, and pixels.
import { spawn } from "node:child_process";
import { once } from "node:events";
import { existsSync, mkdtempSync, readFileSync, rmSync } from "node:fs";
import { createServer } from "node:http";
import { tmpdir } from "node:os";
import { extname, join } from "node:path";

async function serveSite() {
  const types = { ".html": "text/html", ".js": "text/javascript", ".css": "text/css" };
  const server = createServer((request, response) => {
    const path = new URL(request.url, "http://localhost").pathname;
    const file = join(process.env.SITE, path === "/" ? "index.html" : path);
    if (!existsSync(file)) return response.writeHead(404).end();
    response.writeHead(200, { "content-type": types[extname(file)] ?? "text/plain" });
    response.end(readFileSync(file));
  });
  await once(server.listen(0, "127.0.0.1"), "listening");
  return server;
}

// Returns a function that sends one command of the DevTools protocol, and waits for its answer.
function connect(chromium) {
  const waiting = new Map();
  let sent = 0, unread = "";
  chromium.stdio[4].setEncoding("utf8").on("data", (text) => {
    const messages = (unread + text).split("\0");
    unread = messages.pop();
    for (const message of messages.map((it) => JSON.parse(it))) waiting.get(message.id)?.(message);
  });

  return (method, params, sessionId) => new Promise((resolve, reject) => {
    waiting.set(++sent, ({ result, error }) => error ? reject(Error(error.message)) : resolve(result));
    chromium.stdio[3].write(JSON.stringify({ id: sent, method, params, sessionId }) + "\0");
  });
}

function tabAt(address, send) {
  // Runs a function in the page.
  async function run(code, ...values) {
    const expression = `(${code})(...${JSON.stringify(values)})`;
    const { result, exceptionDetails } =
      await send("Runtime.evaluate", { expression, awaitPromise: true, returnByValue: true });
    if (exceptionDetails) throw Error(result.description);
    return result.value;
  }

  const drawn = () => run(async () => {
    do await new Promise(requestAnimationFrame); while (!document.querySelector("main"));
    await new Promise(requestAnimationFrame);
  });

  // Starts afresh with this job, which is put where older versions of the page kept theirs.
  async function open(job) {
    const source = `localStorage.setItem("job", ${JSON.stringify(JSON.stringify(job))})`;
    const { identifier } = await send("Page.addScriptToEvaluateOnNewDocument", { source });
    await send("Page.navigate", { url: address });
    await drawn();
    await send("Page.removeScriptToEvaluateOnNewDocument", { identifier });
  }

  async function resize(width, height) {
    await send("Emulation.setDeviceMetricsOverride", { width, height, deviceScaleFactor: 0, mobile: false });
    await drawn();
  }

  return { send, run, drawn, open, resize };
}

// `scale` is how many of the screen's pixels there are across one of the page's.
export async function withTab(use, scale = 1) {
  const server = await serveSite();
  const profile = mkdtempSync(join(tmpdir(), "blade-test-"));
  const flags = ["--headless", "--remote-debugging-pipe", `--user-data-dir=${profile}`];
  flags.push(`--force-device-scale-factor=${scale}`);
  if (process.env.STET_NO_BROWSER_SANDBOX === "1") flags.push("--no-sandbox");
  const chromium = spawn(process.env.CHROME_PATH ?? "chromium", flags, {
    stdio: ["ignore", "ignore", "ignore", "pipe", "pipe"],
  });
  const send = connect(chromium), exit = once(chromium, "exit");
  try {
    const { targetId } = await send("Target.createTarget", { url: "about:blank" });
    const { sessionId } = await send("Target.attachToTarget", { targetId, flatten: true });
    await send("Page.enable", {}, sessionId);
    const address = `http://127.0.0.1:${server.address().port}/`;
    await use(tabAt(address, (method, params) => send(method, params, sessionId)));
  } finally {
    send("Browser.close");
    await exit;
    server.close();
    rmSync(profile, { recursive: true, force: true, maxRetries: 5 });
  }
}
