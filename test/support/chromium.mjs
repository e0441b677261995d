// Drives the built site in Chromium, for what a page test can't do to a browser.
import { spawn } from "node:child_process";
import { once } from "node:events";
import { mkdtemp, readFile, rm } from "node:fs/promises";
import { createServer } from "node:http";
import { tmpdir } from "node:os";
import { extname, join } from "node:path";
import { setTimeout as sleep } from "node:timers/promises";

const timeLimit = 300_000;
const types = { ".html": "text/html", ".js": "text/javascript", ".css": "text/css" };

// Asks until the answer is true, and gives false if it isn't within 20 seconds.
export async function becomesTrue(ask) {
  for (const end = Date.now() + 20_000; Date.now() < end; await sleep(100)) {
    if (await ask()) return true;
  }
  return false;
}

async function serveSite() {
  const server = createServer(async (request, response) => {
    const path = new URL(request.url, "http://site").pathname;
    const file = join(process.env.SITE, path === "/" ? "index.html" : path);
    const body = await readFile(file).catch(() => null);
    response.writeHead(body ? 200 : 404, { "content-type": types[extname(file)] ?? "text/plain" });
    response.end(body);
  });
  await once(server.listen(0, "127.0.0.1"), "listening");
  return server;
}

// Gives a function that sends a DevTools command down the browser's pipe, and awaits its answer.
function connect(browser) {
  const waiting = [];
  let unread = "";
  browser.stdio[4].setEncoding("utf8").on("data", chunk => {
    const messages = (unread + chunk).split("\0");
    unread = messages.pop();
    for (const message of messages.map(text => JSON.parse(text))) waiting[message.id]?.(message);
  });

  return async (method, params, sessionId) => {
    const { result, error } = await new Promise(answer => {
      const id = waiting.push(answer) - 1;
      browser.stdio[3].write(JSON.stringify({ id, method, params, sessionId }) + "\0");
    });
    if (error) throw new Error(`${method}: ${error.message}`);
    return result;
  };
}

async function openTab(sendToBrowser, url) {
  const { targetId } = await sendToBrowser("Target.createTarget", { url: "about:blank" });
  const { sessionId } = await sendToBrowser("Target.attachToTarget", { targetId, flatten: true });
  const send = (method, params) => sendToBrowser(method, params, sessionId);

  // Calls a function in the page.
  async function run(code, ...values) {
    const { result, exceptionDetails } = await send("Runtime.evaluate", {
      expression: `(${code})(...${JSON.stringify(values)})`,
      awaitPromise: true,
      returnByValue: true,
    });
    if (exceptionDetails) throw new Error(result.description);
    return result.value;
  }

  async function press(label) {
    const isPressed = await becomesTrue(() => run(label => {
      const button = [...document.querySelectorAll("button:enabled")]
        .find(button => (button.ariaLabel ?? button.textContent) === label);
      button?.click();
      return button !== undefined;
    }, label));
    if (!isPressed) throw new Error(`There's no button called ${label}`);
  }

  async function aim(tilt, swing, slide) {
    for (const [id, value] of Object.entries({ tilt, swing, slide })) {
      await run((id, value) => {
        const slider = document.getElementById(id);
        slider.value = value;
        slider.dispatchEvent(new Event("input", { bubbles: true }));
      }, id, value);
    }
  }

  function setMedia(values) {
    const features = Object.entries(values).map(([name, value]) => ({ name, value }));
    return send("Emulation.setEmulatedMedia", { features });
  }

  await send("Page.navigate", { url });
  return { send, sendToBrowser, run, press, aim, setMedia };
}

// Opens the game in a browser that has never played, and passes its tab to `play`.
export async function withGame(flags, play) {
  const server = await serveSite();
  const profile = await mkdtemp(join(tmpdir(), "pudding-"));
  const browser = spawn(process.env.CHROME_PATH || "chromium", [
    "--headless", "--remote-debugging-pipe", "--window-size=1280,900", `--user-data-dir=${profile}`,
    // Chromium won't start as root with its sandbox on.
    ...(process.getuid() === 0 ? ["--no-sandbox"] : []),
    ...flags,
  ], { stdio: ["ignore", "ignore", "ignore", "pipe", "pipe"], timeout: timeLimit });
  const exit = once(browser, "exit");
  try {
    await Promise.race([
      openTab(connect(browser), `http://127.0.0.1:${server.address().port}/`).then(play),
      exit.then(() => Promise.reject(new Error("Chromium stopped, or ran out of time"))),
    ]);
  } finally {
    server.close();
    browser.kill();
    await exit;
    await rm(profile, { recursive: true, force: true, maxRetries: 10 });
  }
}
