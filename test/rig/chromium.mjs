// Serves the built site on the loopback address, and opens it in Chromium.
import { spawn } from "node:child_process";
import { once } from "node:events";
import { mkdtemp, readFile, rm } from "node:fs/promises";
import { createServer } from "node:http";
import { tmpdir } from "node:os";
import { extname, join } from "node:path";

const timeLimitMs = 5 * 60_000;
const contentTypes = { ".html": "text/html", ".css": "text/css", ".js": "text/javascript" };

async function serve(site) {
  const server = createServer(async (request, response) => {
    const path = new URL(request.url, "http://127.0.0.1").pathname.replace(/\/$/, "/index.html");
    const body = await readFile(join(site, path)).catch(() => null);
    response.writeHead(body ? 200 : 404, { "content-type": contentTypes[extname(path)] ?? "" });
    response.end(body);
  });
  await once(server.listen(0, "127.0.0.1"), "listening");
  return server;
}

// Chromium's DevTools protocol is JSON on two pipes, with a zero byte after each message.
function connect(chromium) {
  const waiting = new Map();
  let unread = "";
  let lastId = 0;
  chromium.stdio[4].setEncoding("utf8").on("data", (text) => {
    const messages = (unread + text).split("\0");
    unread = messages.pop();
    for (const { id, method, result, error } of messages.map((one) => JSON.parse(one))) {
      const waiter = waiting.get(id ?? method);
      waiting.delete(id ?? method);
      if (error) waiter?.reject(new Error(error.message));
      else waiter?.resolve(result);
    }
  });
  const next = (key) => new Promise((resolve, reject) => waiting.set(key, { resolve, reject }));
  const send = (method, params, sessionId) => {
    chromium.stdio[3].write(JSON.stringify({ id: ++lastId, method, params, sessionId }) + "\0");
    return next(lastId);
  };
  return { send, next };
}

export async function openBrowser(site) {
  const server = await serve(site);
  const profile = await mkdtemp(join(tmpdir(), "space-elevator-"));
  const chromium = spawn(
    process.env.CHROME ?? process.env.CHROME_PATH ?? "chromium",
    ["--headless", "--no-sandbox", "--remote-debugging-pipe", `--user-data-dir=${profile}`],
    { stdio: ["ignore", "ignore", "ignore", "pipe", "pipe"], timeout: timeLimitMs },
  );
  const abandon = () => {
    console.error("Chromium stopped before the tests were over.");
    process.exit(1);
  };
  chromium.on("exit", abandon);
  const { send, next } = connect(chromium);

  return {
    // Loads the page afresh with `setup` run first, and returns the value of `expression` there.
    // That counts as a user's gesture, so the page may make sound.
    async visit(setup, expression) {
      const { targetId } = await send("Target.createTarget", { url: "about:blank" });
      const { sessionId } = await send("Target.attachToTarget", { targetId, flatten: true });
      await send("Page.enable", {}, sessionId);
      await send("Page.addScriptToEvaluateOnNewDocument", { source: setup }, sessionId);
      const loaded = next("Page.loadEventFired");
      await send("Page.navigate", { url: `http://127.0.0.1:${server.address().port}/` }, sessionId);
      await loaded;
      const { result, exceptionDetails } = await send(
        "Runtime.evaluate",
        { expression, awaitPromise: true, returnByValue: true, userGesture: true },
        sessionId,
      );
      await send("Target.closeTarget", { targetId });
      if (exceptionDetails) throw new Error(result.description);
      return result.value;
    },

    async close() {
      chromium.off("exit", abandon);
      send("Browser.close");
      await once(chromium, "exit");
      server.close();
      await rm(profile, { recursive: true, force: true, maxRetries: 5 });
    },
  };
}
