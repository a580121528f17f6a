// Drives a real Chromium that can be killed and started again, which a page test can't do.
import { spawn, spawnSync } from "node:child_process";
import { once } from "node:events";
import { mkdtempSync, readFileSync, rmSync, writeFileSync } from "node:fs";
import { createServer } from "node:http";
import { tmpdir } from "node:os";
import { extname, join } from "node:path";
import { setTimeout as sleep } from "node:timers/promises";

const program = [process.env.CHROME, process.env.CHROME_PATH, "chromium", "chromium-browser", "google-chrome"]
  .find((name) => name && spawnSync(name, ["--version"]).status === 0);
if (!program) {
  writeFileSync(process.env.SKIP_FILE, "It needs Chromium.");
  process.exit(0);
}

const folder = mkdtempSync(join(tmpdir(), "seed-barrel-"));
const running = new Set();
process.on("exit", () => {
  for (const child of running) process.kill(-child.pid, "SIGKILL");
  rmSync(folder, { recursive: true, force: true, maxRetries: 10 });
});

// Serves the built site. The address /blank is an empty page that shares its storage.
const types = { ".html": "text/html", ".js": "text/javascript", ".svg": "image/svg+xml" };
const server = createServer((request, response) => {
  const path = request.url === "/" ? "/index.html" : request.url;
  response.setHeader("content-type", types[extname(path)] ?? "text/html");
  try {
    response.end(path === "/blank" ? "" : readFileSync(join(process.env.SITE, path)));
  } catch {
    response.writeHead(404).end();
  }
});
await once(server.listen(0, "127.0.0.1").unref(), "listening");

// Starts a browser on the profile with this name, which lasts until the script ends.
export async function start(profile) {
  const flags = ["--headless", "--no-sandbox", "--remote-debugging-pipe", `--user-data-dir=${join(folder, profile)}`];
  const child = spawn(program, flags, { detached: true, stdio: ["ignore", "ignore", "ignore", "pipe", "pipe"] });
  running.add(child);

  const waiting = new Map();
  let lastId = 0, unread = "";
  child.stdio[4].setEncoding("utf8").on("error", () => {}).on("data", (text) => {
    const messages = (unread + text).split("\0");
    unread = messages.pop();
    for (const message of messages.map((json) => JSON.parse(json))) waiting.get(message.id)?.(message);
  });

  const send = (method, params, sessionId) => new Promise((resolve, reject) => {
    waiting.set(++lastId, ({ result, error }) => error ? reject(new Error(error.message)) : resolve(result));
    child.stdio[3].write(JSON.stringify({ id: lastId, method, params, sessionId }) + "\0");
  });

  async function end(how) {
    const exit = once(child, "exit");
    how();
    await exit;
    running.delete(child);
  }

  return {
    async open(path = "/") {
      const { targetId } = await send("Target.createTarget", { url: "about:blank" });
      const { sessionId } = await send("Target.attachToTarget", { targetId, flatten: true });
      const tab = tabOf((method, params) => send(method, params, sessionId));
      await tab.send("Page.navigate", { url: `http://127.0.0.1:${server.address().port}${path}` });
      await tab.until(`location.protocol === "http:" && document.readyState === "complete"`);
      return tab;
    },
    quit: () => end(() => send("Browser.close")),
    kill: () => end(() => process.kill(-child.pid, "SIGKILL")),
  };
}

function tabOf(send) {
  async function run(expression) {
    const { result, exceptionDetails } =
      await send("Runtime.evaluate", { expression, awaitPromise: true, returnByValue: true });
    if (exceptionDetails) throw new Error(`${expression}: ${result.description}`);
    return result.value;
  }

  async function until(condition) {
    for (const deadline = Date.now() + 20_000; !await run(`!!(${condition})`); await sleep(20)) {
      if (Date.now() > deadline) {
        throw new Error(`Still not ${condition}. The page shows:\n${await run("document.body.innerText")}`);
      }
    }
  }

  async function click(label) {
    const button = `[...document.querySelectorAll("button")]
      .find((it) => (it.ariaLabel ?? it.textContent.trim()) === ${JSON.stringify(label)})`;
    await until(button);
    await run(`${button}.click()`);
  }

  async function type(selector, text) {
    await until(`document.querySelector("${selector}")`);
    await run(`document.querySelector("${selector}").select()`);
    await send("Input.insertText", { text });
  }

  // Chooses a file that holds this text.
  async function choose(text) {
    const field = `document.querySelector("input[type=file]")`;
    await until(field);
    await run(`{
      const chosen = new DataTransfer();
      chosen.items.add(new File([${JSON.stringify(text)}], "chosen.json"));
      ${field}.files = chosen.files;
      ${field}.dispatchEvent(new Event("change", { bubbles: true }));
    }`);
  }

  const shows = (selector, text) =>
    until(`document.querySelector("${selector}")?.textContent === ${JSON.stringify(text)}`);

  return { send, run, until, click, type, choose, shows };
}
