// Serves the built site, and drives it in a Chromium that can be killed and started again.
import { spawn, spawnSync } from "node:child_process";
import { once } from "node:events";
import { mkdtemp, readFile, rm } from "node:fs/promises";
import { createServer } from "node:http";
import { tmpdir } from "node:os";
import { extname, join } from "node:path";
import { setTimeout as sleep } from "node:timers/promises";

const types = { ".html": "text/html", ".js": "text/javascript", ".css": "text/css" };

export const chromium = [process.env.CHROME, process.env.CHROME_PATH, "chromium", "google-chrome"]
  .find((name) => name && spawnSync(name, ["--version"]).status === 0);

export async function serve(folder, port) {
  const server = createServer(async (request, response) => {
    const path = new URL(request.url, "http://localhost").pathname.replace(/\/$/, "/index.html");
    const body = await readFile(join(folder, path)).catch(() => null);
    const type = types[extname(path)] ?? "application/octet-stream";
    response.writeHead(body ? 200 : 404, { "content-type": type }).end(body);
  });

  await once(server.listen(port, "127.0.0.1"), "listening");
  return server.unref();
}

// Gives `steps` a browser with a new profile, and the page open.
export async function withBrowser(url, steps) {
  const browser = new Browser(url, await mkdtemp(join(tmpdir(), "profile-")));
  try {
    await browser.start();
    await steps(browser);
  } finally {
    await browser.kill();
    await rm(browser.profile, { recursive: true, maxRetries: 10 });
  }
}

class Browser {
  constructor(url, profile) {
    Object.assign(this, { url, profile, calls: 0, replies: new Map() });
  }

  async start() {
    const flags = ["--headless", "--remote-debugging-pipe", `--user-data-dir=${this.profile}`];

    // Chromium won't start as root with its sandbox.
    if (process.getuid() === 0) flags.push("--no-sandbox");
    const stdio = ["ignore", "ignore", "ignore", "pipe", "pipe"];
    this.child = spawn(chromium, flags, { stdio, detached: true });
    this.exited = once(this.child, "exit");

    let unread = "";
    this.child.stdio[4].setEncoding("utf8").on("error", () => {}).on("data", (text) => {
      const messages = (unread + text).split("\0");
      unread = messages.pop();
      for (const reply of messages.map((json) => JSON.parse(json))) this.replies.get(reply.id)?.(reply);
    });

    this.session = undefined;
    const { targetId } = await this.call("Target.createTarget", { url: this.url });
    this.session = (await this.call("Target.attachToTarget", { targetId, flatten: true })).sessionId;
    await this.until(`document.querySelector(".settings")`);
  }

  // Ends every one of its processes, with no chance to save anything.
  async kill() {
    process.kill(-this.child.pid, "SIGKILL");
    await this.exited;
  }

  async call(method, params) {
    const id = ++this.calls;
    this.child.stdio[3].write(JSON.stringify({ id, method, params, sessionId: this.session }) + "\0");
    const reply = await new Promise((resolve) => this.replies.set(id, resolve));
    if (reply.error) throw new Error(`${method}: ${reply.error.message}`);
    return reply.result;
  }

  async evaluate(expression) {
    const reply = await this.call("Runtime.evaluate", { expression, returnByValue: true });
    if (reply.exceptionDetails) throw new Error(`${expression}: ${reply.result.description}`);
    return reply.result.value;
  }

  // A question can fail while the page is still loading, so that counts as false.
  async until(condition) {
    for (let tries = 0; tries < 600; tries++) {
      if (await this.evaluate(`Boolean(${condition})`).catch(() => false)) return;
      await sleep(50);
    }

    throw new Error(`never true: ${condition}`);
  }

  async click(label) {
    const button = `[...document.querySelectorAll("button:enabled")]
      .find((it) => (it.ariaLabel ?? it.textContent.trim()) === ${JSON.stringify(label)})`;
    await this.until(button);
    await this.evaluate(`${button}.click()`);
  }

  // Replaces the editor's text.
  async type(text) {
    await this.until(`document.activeElement.matches("textarea")`);
    await this.evaluate("document.activeElement.select()");
    await this.call("Input.insertText", { text });
  }

  async texts(selector) {
    await this.until(`document.querySelector(${JSON.stringify(selector)})`);
    return this.evaluate(
      `[...document.querySelectorAll(${JSON.stringify(selector)})].map((it) => it.textContent)`,
    );
  }
}
