// Drives the built page in Chromium, for what a page test can't do to a browser or hear from it.
import { spawn } from "node:child_process";
import { once } from "node:events";
import { existsSync, mkdtempSync, readFileSync, rmSync } from "node:fs";
import { createServer } from "node:http";
import { tmpdir } from "node:os";
import { delimiter, extname, join } from "node:path";
import { setTimeout as sleep } from "node:timers/promises";
import { click, shows } from "./in_page.mjs";

const types = { ".html": "text/html", ".js": "text/javascript", ".css": "text/css" };
const patience = 60_000;
const timeLimit = 300_000;

export async function eventually(what, condition) {
  const deadline = Date.now() + patience;
  while (!(await condition())) {
    if (Date.now() > deadline) throw new Error(`It never became true that ${what}.`);
    await sleep(50);
  }
}

// Runs the steps in a new browser, which is closed however they end.
export async function inChromium(steps) {
  const server = createServer(serveSite).listen(0, "127.0.0.1");
  await once(server, "listening");
  const profile = mkdtempSync(join(tmpdir(), "lightning-"));
  const flags = ["--headless", "--no-sandbox", "--disable-gpu", "--remote-debugging-pipe"];
  const browser = spawn(findChromium(), [...flags, `--user-data-dir=${profile}`], {
    stdio: ["ignore", "ignore", "ignore", "pipe", "pipe"],
    detached: true,
  });
  const exited = once(browser, "exit");
  const timedOut = sleep(timeLimit, null, { ref: false }).then(() => {
    throw new Error("The script ran out of time.");
  });
  try {
    const origin = `http://127.0.0.1:${server.address().port}`;
    await Promise.race([openTab(connect(browser), origin).then(steps), timedOut]);
  } finally {
    // Its helpers share its process group, and would otherwise go on writing to the profile.
    process.kill(-browser.pid, "SIGKILL");
    await exited;
    server.close();
    rmSync(profile, { recursive: true, force: true, maxRetries: 20 });
  }
}

// Runs each scenario in a browser of its own, and names those that fail.
export async function runScenarios(scenarios) {
  for (const [name, steps] of Object.entries(scenarios)) {
    await inChromium(steps).catch(error => {
      console.error(`${name}: ${error.message}`);
      process.exitCode = 1;
    });
  }
}

function serveSite(request, response) {
  const { pathname } = new URL(request.url, "http://localhost");
  const file = join(process.env.SITE, pathname === "/" ? "index.html" : pathname);
  if (!existsSync(file)) return response.writeHead(404).end();
  response.writeHead(200, { "content-type": types[extname(file)] ?? "text/plain" });
  response.end(readFileSync(file));
}

function findChromium() {
  const names = ["chromium", "chromium-browser", "google-chrome", "chrome-headless-shell"];
  const onPath = process.env.PATH.split(delimiter).flatMap(dir => names.map(name => join(dir, name)));
  const found = process.env.CHROME ?? process.env.CHROME_PATH ?? onPath.find(existsSync);
  if (!found) throw new Error("Chromium isn't on PATH, and CHROME_PATH isn't set.");
  return found;
}

// The DevTools protocol, over a pipe on which each message ends with a zero byte.
function connect(browser) {
  const waiting = new Map();
  let lastId = 0, unread = "";
  browser.stdio[4].setEncoding("utf8").on("data", text => {
    const messages = (unread + text).split("\0");
    unread = messages.pop();
    for (const message of messages.map(JSON.parse)) waiting.get(message.id)?.(message);
  });

  return (method, params = {}, sessionId = undefined) =>
    new Promise((resolve, reject) => {
      waiting.set(++lastId, ({ result, error }) =>
        error ? reject(new Error(`${method}: ${error.message}`)) : resolve(result));
      browser.stdio[3].write(JSON.stringify({ id: lastId, method, params, sessionId }) + "\0");
    });
}

async function openTab(sendToBrowser, origin) {
  const { targetId } = await sendToBrowser("Target.createTarget", { url: "about:blank" });
  const { sessionId } = await sendToBrowser("Target.attachToTarget", { targetId, flatten: true });
  const send = (method, params) => sendToBrowser(method, params, sessionId);
  await send("Page.enable");

  // Calls a function in the page.
  async function run(action, ...values) {
    const { result, exceptionDetails } = await send("Runtime.evaluate", {
      expression: `(${action})(...${JSON.stringify(values)})`,
      awaitPromise: true,
      returnByValue: true,
      userGesture: true,
    });
    if (exceptionDetails) throw new Error(result.description);
    return result.value;
  }

  const runBeforeEachPage = action =>
    send("Page.addScriptToEvaluateOnNewDocument", { source: `(${action})()` });

  async function press(...labels) {
    for (const label of labels) await run(click, label);
  }

  async function waitForWords(words) {
    await drawFrames();
    await eventually(`the page says "${words}"`, () => run(shows, words));
  }

  async function drawFrames() {
    for (let frame = 0; frame < 4; frame++) await run(() => new Promise(requestAnimationFrame));
  }

  async function visit(address) {
    await send("Page.navigate", { url: origin + address });
    await eventually("the page has opened", () => run(() => !!document.querySelector(".figures")));
    await drawFrames();
  }

  async function resize(width, height, deviceScaleFactor = 1) {
    const device = { width, height, deviceScaleFactor, mobile: false };
    await send("Emulation.setDeviceMetricsOverride", device);
    await drawFrames();
  }

  return {
    sendToBrowser, send, run, runBeforeEachPage, press, waitForWords, drawFrames, visit, resize,
  };
}
