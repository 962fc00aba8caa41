// Opens the built site in Chromium, for what a page test can't see: the size of type, forced colors
// and where a phone sends a tap. The page's clock moves only while a script waits.
import { spawn } from "node:child_process";
import { once } from "node:events";
import { mkdtempSync, readFileSync, rmSync } from "node:fs";
import { createServer } from "node:http";
import { tmpdir } from "node:os";
import { extname, join } from "node:path";

const types = { ".html": "text/html", ".css": "text/css", ".js": "text/javascript", ".wasm": "application/wasm" };

function serve(request, response) {
  const path = new URL(request.url, "http://site").pathname.replace(/\/$/, "/index.html");
  try {
    const body = readFileSync(join(process.env.SITE, path));
    response.writeHead(200, { "content-type": types[extname(path)] ?? "text/plain" }).end(body);
  } catch {
    response.writeHead(404).end();
  }
}

// This runs in the page, before it starts.
function addPlayer() {
  const realTimeout = setTimeout.bind(window);
  const timers = new Map();
  let now = 0, lastId = 0, draws = 0;
  performance.now = () => now;
  window.setTimeout = (run, ms = 0) => (timers.set(++lastId, { run, at: now + ms }), lastId);
  window.clearTimeout = id => timers.delete(id);
  window.requestAnimationFrame = () => 0;

  // Every evening is the same one.
  crypto.getRandomValues = numbers => numbers.fill(++draws);

  const settle = () => scheduler.yield();
  const find = selector => document.querySelector(selector);
  const keys = { "Circle": "d", "Swing": "f", "Star": "j", "Do-si-do": "k" };
  window.player = {
    moves: Object.keys(keys),
    heard: [],
    lit: () => find(".pad.lit")?.ariaLabel,
    speech: () => find(".speech").textContent,
    isHiccup: () => player.speech() === "Hic!",
    isDancing: () => find(".round") !== null,

    async start() {
      while (!find(".pad")) await new Promise(done => realTimeout(done, 20));
    },

    async wait(ms) {
      const end = now + ms;
      for (;;) {
        await settle();
        const [id, timer] = [...timers].sort((a, b) => a[1].at - b[1].at)[0] ?? [];
        if (!timer || timer.at > end) break;
        timers.delete(id);
        now = timer.at;
        timer.run();
      }

      now = end;
    },

    async press(move) {
      find("main").dispatchEvent(new KeyboardEvent("keydown", { key: keys[move] ?? move, bubbles: true }));
      await settle();
    },

    async click(label) {
      [...document.querySelectorAll("button")].find(it => (it.ariaLabel ?? it.textContent) === label).click();
      await settle();
    },

    // Presses one key, or between calls waits for the next. Unless a guess is given, it repeats the
    // last call, so neither score ever beats luck.
    async step(guess = this.heard.at(-1)) {
      const move = this.isHiccup() ? guess : this.lit();
      if (!move) return this.wait(240);
      await this.wait(400);
      await this.press(move);
      if (!this.lit()) this.heard.push(move);
    },

    // Answers one call, and waits for the next.
    async answer() {
      while (this.isHiccup() || this.lit()) await this.step();
      await this.step();
    },

    // Stops 240 ms after the round's last answer.
    async danceRound() {
      while (this.isDancing()) await this.step();
    },

    // Starts this many rounds in turn, and dances each.
    async danceRounds(count) {
      for (let round = 1; round <= count; round++) {
        await this.go();
        await this.danceRound();
      }
    },

    async go(label) {
      await this.click(label ?? find("footer .go").textContent);
      await this.wait(1200);
    },

    boxes: selector => [...document.querySelectorAll(selector)].map(it => it.getBoundingClientRect().toJSON()),
  };
}

export async function withPage(use) {
  const server = createServer(serve).listen(0, "127.0.0.1");
  await once(server, "listening");
  const profile = mkdtempSync(join(tmpdir(), "feet-"));
  const chromium = spawn(
    process.env.CHROME ?? process.env.CHROME_PATH ?? "chromium",
    ["--headless", "--no-sandbox", "--remote-debugging-pipe", `--user-data-dir=${profile}`],
    { stdio: ["ignore", "ignore", "pipe", "pipe", "pipe"], timeout: 300_000 },
  );

  // Chromium's helpers can outlive it, and go on writing to the profile. They share its stderr, so
  // that closes only when they've all gone.
  chromium.stderr.resume();
  const allGone = once(chromium, "close");

  const replies = new Map();
  let unread = "", lastId = 0, targetId, sessionId;
  chromium.stdio[4].setEncoding("utf8").on("data", text => {
    const messages = (unread + text).split("\0");
    unread = messages.pop();
    for (const message of messages.map(it => JSON.parse(it))) replies.get(message.id)?.(message);
  });

  const send = (method, params = {}) => new Promise((done, fail) => {
    replies.set(++lastId, ({ result, error }) => error ? fail(new Error(error.message)) : done(result));
    chromium.stdio[3].write(JSON.stringify({ id: lastId, sessionId, method, params }) + "\0");
  });

  const page = {
    send,

    // Calls a function in the page, where it can use `player`.
    async run(code, ...values) {
      const { result, exceptionDetails } = await send("Runtime.evaluate", {
        expression: `(${code})(...${JSON.stringify(values)})`, awaitPromise: true, returnByValue: true,
      });
      if (exceptionDetails) throw new Error(exceptionDetails.exception.description);
      return result.value;
    },

    resize: ([width, height]) =>
      send("Emulation.setDeviceMetricsOverride", { width, height, deviceScaleFactor: 1, mobile: true }),

    async tap(x, y) {
      await send("Input.dispatchTouchEvent", { type: "touchStart", touchPoints: [{ x, y, radiusX: 12, radiusY: 12 }] });
      await send("Input.dispatchTouchEvent", { type: "touchEnd", touchPoints: [] });
      await page.run(() => player.wait(0));
    },

    // Starts a new evening in a new tab, on a touch screen of this size.
    async open(size) {
      sessionId = undefined;
      if (targetId) await send("Target.closeTarget", { targetId });
      ({ targetId } = await send("Target.createTarget", { url: "about:blank" }));
      ({ sessionId } = await send("Target.attachToTarget", { targetId, flatten: true }));
      await send("Page.enable");
      await send("Page.addScriptToEvaluateOnNewDocument", { source: `(${addPlayer})()` });
      await send("Emulation.setFocusEmulationEnabled", { enabled: true });
      await send("Emulation.setTouchEmulationEnabled", { enabled: true });
      await page.resize(size);
      await send("Page.navigate", { url: `http://127.0.0.1:${server.address().port}/` });
      await page.run(async () => {
        await player.start();
        await player.click("Turn sound off");
      });
    },
  };

  try {
    await use(page);
  } finally {
    chromium.kill();
    await allGone;
    server.close();
    rmSync(profile, { recursive: true, force: true, maxRetries: 10 });
  }
}
