// Opens the built site in Chromium, for what a page test can't do.
import { spawn, spawnSync } from "node:child_process";
import fs from "node:fs";
import http from "node:http";
import os from "node:os";
import path from "node:path";

const content_types = { ".html": "text/html", ".css": "text/css", ".js": "text/javascript" };

function serve(request, response) {
  const file = path.join(process.env.SITE, request.url === "/" ? "index.html" : request.url);
  fs.readFile(file, (error, body) => {
    response.writeHead(error ? 404 : 200, { "content-type": content_types[path.extname(file)] ?? "text/plain" });
    response.end(body);
  });
}

function find_chromium() {
  const names = [process.env.CHROME, process.env.CHROME_PATH, "chromium", "chrome-headless-shell", "google-chrome"];
  const found = names.find(name => name && spawnSync(name, ["--version"]).status === 0);
  if (!found) throw new Error("this needs Chromium, on PATH or in CHROME_PATH");
  return found;
}

// Gives a function that sends one command of the DevTools protocol, and waits for its result.
function connect(browser) {
  const waiting = [];
  let unread = "";
  browser.stdio[4].setEncoding("utf8").on("data", text => {
    const messages = (unread + text).split("\0");
    unread = messages.pop();
    for (const message of messages.map(JSON.parse)) waiting[message.id]?.(message);
  });

  return (method, params, sessionId) => new Promise((resolve, reject) => {
    const id = waiting.push(({ error, result }) => error ? reject(new Error(`${method}: ${error.message}`)) : resolve(result)) - 1;
    browser.stdio[3].write(JSON.stringify({ id, method, params, sessionId }) + "\0");
  });
}

// `steps` gets `send`, for a command, and `evaluate`, which calls a function in the page.
export async function with_page(steps) {
  const profile = fs.mkdtempSync(path.join(os.tmpdir(), "plows-"));

  // Its sandbox won't start for root, and it only opens our own page.
  const flags = ["--headless", "--no-sandbox", "--remote-debugging-pipe", `--user-data-dir=${profile}`];
  const browser = spawn(find_chromium(), flags, { stdio: ["ignore", "ignore", "ignore", "pipe", "pipe"], timeout: 300_000 });
  const ended = new Promise(resolve => browser.on("close", resolve));
  const send_to_browser = connect(browser);
  const server = http.createServer(serve);
  await new Promise(resolve => server.listen(0, "127.0.0.1", resolve));

  async function run() {
    const { targetId } = await send_to_browser("Target.createTarget", { url: "about:blank" });
    const { sessionId } = await send_to_browser("Target.attachToTarget", { targetId, flatten: true });
    const send = (method, params) => send_to_browser(method, params, sessionId);
    async function evaluate(code, ...values) {
      const expression = `(${code})(...${JSON.stringify(values)})`;
      const reply = await send("Runtime.evaluate", { expression, returnByValue: true, awaitPromise: true });
      if (reply.exceptionDetails) throw new Error(reply.exceptionDetails.exception.description);
      return reply.result.value;
    }

    await send("Page.navigate", { url: `http://127.0.0.1:${server.address().port}/` });
    await evaluate(async () => {
      while (!document.querySelector("main")) await new Promise(requestAnimationFrame);
    });
    await steps({ send, evaluate });
  }

  try {
    await Promise.race([run(), ended.then(() => Promise.reject(new Error("Chromium ended early")))]);
  } finally {
    if (browser.exitCode === null && !browser.killed) send_to_browser("Browser.close");
    await ended;
    server.close();
    fs.rmSync(profile, { recursive: true, force: true, maxRetries: 5 });
  }
}
