#!/usr/bin/env node
// Kills a real Chromium in the middle of a season, and opens the page again in the same profile.
// A page test can't do that.
import assert from "node:assert/strict";
import { spawn } from "node:child_process";
import { once } from "node:events";
import { mkdtempSync, readFileSync, rmSync } from "node:fs";
import { createServer } from "node:http";
import { tmpdir } from "node:os";
import { extname, join } from "node:path";
import { describe, it } from "node:test";
import { setTimeout as sleep } from "node:timers/promises";
import { isDeepStrictEqual } from "node:util";

const types = { ".html": "text/html", ".js": "text/javascript", ".css": "text/css" };
const server = createServer((request, response) => {
  const path = new URL(request.url, "http://site").pathname.replace(/\/$/, "/index.html");
  if (path === "/blank.html") return response.writeHead(200, { "content-type": "text/html" }).end();
  try {
    const body = readFileSync(join(process.env.SITE, path));
    response.writeHead(200, { "content-type": types[extname(path)] ?? "" }).end(body);
  } catch {
    response.writeHead(404).end();
  }
});
await once(server.listen(0, "127.0.0.1").unref(), "listening");
const site = `http://127.0.0.1:${server.address().port}`;

// Chromium on one profile, driven by its DevTools protocol.
class Browser {
  profile = mkdtempSync(join(tmpdir(), "season-"));
  replies = new Map();

  start() {
    const flags = ["--headless", "--no-sandbox", "--remote-debugging-pipe", "--window-size=1280,900"];
    this.process = spawn(
      process.env.CHROME_PATH || "chromium",
      [...flags, `--user-data-dir=${this.profile}`],
      { detached: true, stdio: ["ignore", "ignore", "ignore", "pipe", "pipe"] },
    );
    this.exited = once(this.process, "exit");
    let unread = "";
    this.process.stdio[4].setEncoding("utf8").on("error", () => {}).on("data", (text) => {
      const messages = (unread + text).split("\0");
      unread = messages.pop();
      for (const message of messages.map(JSON.parse)) this.replies.get(message.id)?.(message);
    });
  }

  async send(method, params, sessionId) {
    const id = this.replies.size + 1;
    const reply = new Promise((resolve) => this.replies.set(id, resolve));
    this.process.stdio[3].write(JSON.stringify({ id, method, params, sessionId }) + "\0");
    const { result, error } = await reply;
    assert.ifError(error);
    return result;
  }

  async open(path = "/") {
    if (!this.process) this.start();
    const { targetId } = await this.send("Target.createTarget", { url: "about:blank" });
    const { sessionId } = await this.send("Target.attachToTarget", { targetId, flatten: true });
    await this.send("Page.navigate", { url: site + path }, sessionId);
    return new Tab(this, sessionId);
  }

  async quit() {
    await this.send("Browser.close");
    await this.exited;
    this.process = null;
  }

  async kill() {
    process.kill(-this.process.pid, "SIGKILL");
    await this.exited;
    this.process = null;
  }
}

class Tab {
  constructor(browser, session) {
    Object.assign(this, { browser, session });
  }

  async run(code, ...values) {
    const expression = `(${code})(...${JSON.stringify(values)})`;
    const params = { expression, awaitPromise: true, returnByValue: true };
    const { result, exceptionDetails } = await this.browser.send("Runtime.evaluate", params, this.session);
    assert.ifError(exceptionDetails);
    return result.value;
  }

  texts(selector) {
    return this.run((all) => [...document.querySelectorAll(all)].map((one) => one.textContent), selector);
  }

  shows(selector, texts) {
    return until(texts.join(), async () => isDeepStrictEqual(await this.texts(selector), texts));
  }

  // Presses the first button whose label starts with any of these, and says whether there was one.
  press(...labels) {
    return this.run((wanted) => {
      const button = [...document.querySelectorAll("button:enabled")]
        .find((one) => wanted.some((label) => (one.ariaLabel ?? one.textContent).startsWith(label)));
      button?.click();
      return Boolean(button);
    }, labels);
  }

  async click(...labels) {
    for (const label of labels) await until(label, () => this.press(label));
  }
}

async function until(what, condition) {
  const deadline = Date.now() + 20_000;
  while (!(await condition())) {
    assert.ok(Date.now() < deadline, `gave up waiting for: ${what}`);
    await sleep(50);
  }
}

// Each of these has a profile of its own, and they all run at once.
function scenario(name, steps) {
  it(name, { timeout: 180_000 }, async (context) => {
    const browser = new Browser();
    context.after(async () => {
      if (browser.process) await browser.kill();
      rmSync(browser.profile, { recursive: true, maxRetries: 10 });
    });
    await steps(browser);
  });
}

// The page's save, whichever area it's in. One from an older version has the key that sorts first.
function saveIn(tab) {
  return tab.run(() => {
    const key = Object.keys(localStorage).filter((name) => name.endsWith("season")).sort().at(-1);
    return JSON.parse(localStorage.getItem(key));
  });
}

const movesIn = (save) => save?.episodes.flat() ?? [];

async function expectBack(tab, save) {
  const moves = movesIn(save);
  await until(`all ${moves.length} moves`, async () => {
    const found = await saveIn(tab);
    const episodes = found?.episodes.length ?? 0;
    return found?.seed === save.seed && episodes >= save.episodes.length
      && isDeepStrictEqual(movesIn(found).slice(0, moves.length), moves);
  });
}

// Waits as long as README.md allows, kills the browser, and returns what had been saved by then.
async function crash(browser, tab) {
  const save = await saveIn(tab);
  await sleep(2000);
  await browser.kill();
  return save;
}

// Leaves a season on the disk, as the page saved one before it could outlast a crash.
async function openOlderSave(browser, save) {
  const blank = await browser.open("/blank.html");
  await blank.run((text) => localStorage.setItem("season", text), JSON.stringify(save));
  await browser.quit();
  return browser.open();
}

// Keeps the site's databases busy from another tab, as a slow disk would, until the result is called.
async function holdDatabases(browser) {
  const blank = await browser.open("/blank.html");
  await blank.run(async () => {
    for (const { name } of await indexedDB.databases()) {
      const opened = await new Promise((resolve) => (indexedDB.open(name).onsuccess = resolve));
      const stores = [...opened.target.result.objectStoreNames];
      const store = opened.target.result.transaction(stores, "readwrite").objectStore(stores[0]);
      const hold = () => window.isReleased || (store.count().onsuccess = hold);
      hold();
    }
  });
  return () => blank.run(() => (window.isReleased = true));
}

const annAndBob = { seed: 3, seats: [{ person: "Ann" }, { person: "Bob" }], episodes: [["draw"]] };

const margeAndAnn = { seed: 3, seats: [{ rival: "marge" }, { person: "Ann" }], episodes: [[]] };
const starting = ["Start the season", "Start writing"];
const discarding = (card) => ["I'm ", "Skip to discard", `Discard ${card}`];
const flashback = { discard: { event: "flashback" } };
const wholeEpisode = ["draw", flashback, ...Array(11).fill(["take_event", flashback]).flat()];

// Every kind of change to a save. Each has the save that it starts from, what's pressed, and what's
// pressed at the older position after the crash. A rival plays from there unasked.
const changes = {
  "a first season": [null, starting, starting],
  "a person's move": [annAndBob, discarding("Vivica"), discarding("Thorne")],
  "a rival's turn and a draw": [margeAndAnn, ["Fast-forward", "Draw from the deck"], []],
  "a new episode": [{ ...annAndBob, episodes: [wholeEpisode] }, ["Read the recap", "Roll"], []],
  "a new season": [annAndBob, ["New season", "Start writing", "Start a new one"], discarding("Thorne")],
};

describe("a killed browser", { concurrency: true }, () => {
  scenario("keeps 35 seconds of play, and the rivals go on from there", async (browser) => {
    const tab = await browser.open();
    await tab.click("Start the season", "Start writing");
    for (const end = Date.now() + 35_000; Date.now() < end; ) {
      await tab.click("Draw from the deck", "Skip to discard", "Discard ");
      await sleep(3500);
      await tab.press("Fast-forward");
      await sleep(3500);
      if (await tab.press("Read the recap")) await tab.click("Roll episode", "Fast-forward");
    }

    await tab.click("Draw from the deck");
    const save = await crash(browser, tab);
    const reopened = await browser.open();
    await expectBack(reopened, save);
    await reopened.click("Skip to discard", "Discard ");
    await until("a rival's move", async () => {
      return movesIn(await saveIn(reopened)).length > movesIn(save).length + 1;
    });
    await expectBack(reopened, save);
  });

  scenario("opens an older save, and comes back to it with no hand showing", async (browser) => {
    const tab = await openOlderSave(browser, annAndBob);
    await tab.click("I'm Ann", "Skip to discard", "Discard Vivica", "I'm Bob", "Draw from the deck");
    const save = await crash(browser, tab);
    assert.equal(movesIn(save).length, 3);

    const reopened = await browser.open();
    await expectBack(reopened, save);
    await reopened.shows(".face-down", ["Bob holds 10 cards."]);
    await reopened.shows(".prompt", ["Pass to Bob"]);
    assert.deepEqual(await reopened.texts(".hand, .desk .playing-card"), []);
  });

  scenario("comes back to the latest scene, and doesn't air the others again", async (browser) => {
    const tab = await openOlderSave(browser, annAndBob);
    await tab.click(...discarding("Vivica"));
    for (const who of ["Dr. Brick", "Thorne", "Sister Faith"]) {
      await tab.click("I'm ", "Draw from the deck", "Skip to discard", `Discard ${who}`);
    }

    await crash(browser, tab);
    const reopened = await browser.open();
    await until("the latest scene", async () => {
      const caption = (await reopened.texts(".caption")).join();
      assert.doesNotMatch(caption, /Thorne/);
      return caption.includes("Faith");
    });
  });

  for (const [change, [older, presses, earlyPresses]] of Object.entries(changes)) {
    scenario(`keeps ${change}, whatever is played before it comes back`, async (browser) => {
      const tab = await (older ? openOlderSave(browser, older) : browser.open());
      await tab.click(...presses);
      await until("a save", async () => !isDeepStrictEqual((await saveIn(tab))?.episodes, older?.episodes));
      const save = await crash(browser, tab);

      const release = await holdDatabases(browser);
      const reopened = await browser.open();
      await until("the page", async () => (await reopened.texts("main")).length > 0);

      // On a slow machine, the browser may have got some or all of the change to the disk by itself.
      if (!isDeepStrictEqual(await saveIn(reopened), save)) {
        for (const label of earlyPresses) await reopened.press(label).then(() => sleep(300));
      }

      await sleep(1000);
      await release();
      await expectBack(reopened, save);
      await sleep(1000);
      assert.deepEqual(await saveIn(reopened), save);
    });
  }
});
