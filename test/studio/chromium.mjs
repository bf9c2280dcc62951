// Serves the built site, and opens it in headless Chromium with clocks.js in place.
import { spawn } from "node:child_process";
import { once } from "node:events";
import { mkdtemp, readFile, rm } from "node:fs/promises";
import { createServer } from "node:http";
import { tmpdir } from "node:os";
import { extname, join } from "node:path";

const contentTypes = { ".html": "text/html", ".js": "text/javascript", ".svg": "image/svg+xml" };

async function serve(site) {
  const server = createServer(async (request, response) => {
    const [path] = request.url.split("?");
    const file = join(site, join("/", path === "/" ? "index.html" : path));
    const body = await readFile(file).catch(() => null);
    const type = contentTypes[extname(file)] ?? "text/plain";
    response.writeHead(body ? 200 : 404, { "content-type": type }).end(body);
  });
  await once(server.listen(0, "127.0.0.1"), "listening");
  return server;
}

// Returns a function that makes one call of the DevTools protocol.
function connect(chromium) {
  const waiting = new Map();
  let lastId = 0;
  let unread = "";
  chromium.stdio[4].setEncoding("utf8").on("data", text => {
    const messages = text.split("\0");
    messages[0] = unread + messages[0];
    unread = messages.pop();
    for (const reply of messages.map(message => JSON.parse(message))) {
      waiting.get(reply.id)?.(reply);
      waiting.delete(reply.id);
    }
  });
  chromium.on("close", () => waiting.forEach(answer => answer({ error: { message: "it quit" } })));

  return async (method, params = {}, sessionId) => {
    const id = ++lastId;
    chromium.stdio[3].write(JSON.stringify({ id, method, params, sessionId }) + "\0");
    const { result, error } = await new Promise(answer => waiting.set(id, answer));
    if (error) throw new Error(`Chromium failed at ${method}: ${error.message}`);
    return result;
  };
}

export async function startChromium(site) {
  const clocks = await readFile(new URL("clocks.js", import.meta.url), "utf8");
  const server = await serve(site);
  const profile = await mkdtemp(join(tmpdir(), "handbell-"));
  const flags = ["--headless", "--remote-debugging-pipe", `--user-data-dir=${profile}`];

  // Chromium won't start its own sandbox as root. It only ever loads this project's page.
  if (process.getuid?.() === 0) flags.push("--no-sandbox");
  const chromium = spawn(
    process.env.CHROME_PATH ?? "chromium",
    [...flags, "--disable-background-networking"],
    { stdio: ["ignore", "ignore", "ignore", "pipe", "pipe"] },
  );
  const closed = once(chromium, "close");
  const call = connect(chromium);

  // Opens a tab that runs `setUp` before the page's own script, and evaluates `expression` there.
  // Each tab has storage of its own.
  async function evaluate(address, setUp, expression) {
    const { browserContextId } = await call("Target.createBrowserContext");
    const { targetId } = await call("Target.createTarget", { url: "about:blank", browserContextId });
    const { sessionId } = await call("Target.attachToTarget", { targetId, flatten: true });
    const tab = (method, params) => call(method, params, sessionId);
    await tab("Page.enable");
    await tab("Page.addScriptToEvaluateOnNewDocument", { source: setUp });
    await tab("Page.navigate", { url: `http://127.0.0.1:${server.address().port}${address}` });
    const { result, exceptionDetails } = await tab("Runtime.evaluate", {
      expression,
      awaitPromise: true,
      returnByValue: true,
      userGesture: true,
    });
    await call("Target.disposeBrowserContext", { browserContextId });
    if (exceptionDetails) throw new Error(exceptionDetails.exception.description);
    return result.value;
  }

  return {
    // Runs `scene` inside the page, where it's passed the studio, and returns what was heard. The
    // scene is sent as text, so it can use only its parameters. What it returns comes back as `seen`.
    async record(address, device, scene, ...values) {
      const recording = await evaluate(
        address,
        `${clocks}\nglobalThis.studio = takeOverClocks(${JSON.stringify(device)});`,
        `studio.record(${scene}, ${JSON.stringify(values)})`,
      );
      const ears = recording.ears.map(
        text => new Float32Array(new Uint8Array(Buffer.from(text, "base64")).buffer),
      );
      return { ...recording, ears };
    },

    // Runs `scene` with no studio, on Chromium's own clocks and device, and returns its result.
    run: (address, scene) => evaluate(address, "", `(${scene})()`),

    async stop() {
      server.close();
      await call("Browser.close").catch(() => chromium.kill());
      await closed;
      await rm(profile, { recursive: true, force: true, maxRetries: 10 });
    },
  };
}
