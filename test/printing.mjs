#!/usr/bin/env node
// Prints the built page to A4 PDFs, and checks that scrolling makes no difference to them. A page
// test can't, since the print styles alone, on a screen, don't keep the scroll that paper does.
import { spawn } from "node:child_process";
import { once } from "node:events";
import fs from "node:fs";
import http from "node:http";
import os from "node:os";
import path from "node:path";

const types = { ".html": "text/html", ".js": "text/javascript", ".css": "text/css" };

const server = http.createServer((request, response) => {
  const file = path.join(process.env.SITE, request.url === "/" ? "index.html" : request.url);
  if (!fs.existsSync(file)) return response.writeHead(404).end();
  response.writeHead(200, { "content-type": types[path.extname(file)] ?? "text/plain" });
  response.end(fs.readFileSync(file));
});
await once(server.listen(0, "127.0.0.1"), "listening");

// Chromium takes DevTools commands on one pipe and answers on another, each ending with a 0 byte.
const profile = fs.mkdtempSync(path.join(os.tmpdir(), "printing-"));
const chromium = spawn(
  process.env.CHROME_PATH || process.env.CHROME || "chromium",
  ["--headless", "--no-sandbox", "--remote-debugging-pipe", `--user-data-dir=${profile}`],
  { stdio: ["ignore", "ignore", "ignore", "pipe", "pipe"], timeout: 300_000 },
);

const waiting = [];
let unread = "";
chromium.stdio[4].setEncoding("utf8").on("data", text => {
  const messages = (unread + text).split("\0");
  unread = messages.pop();
  for (const message of messages.map(it => JSON.parse(it))) waiting[message.id]?.(message);
});
const exited = once(chromium, "exit");

async function send(method, params, sessionId) {
  const reply = new Promise(resolve => waiting.push(resolve));
  chromium.stdio[3].write(JSON.stringify({ id: waiting.length - 1, method, params, sessionId }) + "\0");
  const { result, error } = await Promise.race([reply, exited.then(() => ({ error: "it exited" }))]);
  if (error) throw new Error(`${method}: ${JSON.stringify(error)}`);
  return result;
}

async function openTab(width, height) {
  const { targetId } = await send("Target.createTarget", { url: "about:blank" });
  const { sessionId } = await send("Target.attachToTarget", { targetId, flatten: true });
  const ask = (method, params) => send(method, params, sessionId);

  // Calls a function in the page.
  async function run(code, ...values) {
    const { result, exceptionDetails } = await ask("Runtime.evaluate", {
      expression: `(${code})(...${JSON.stringify(values)})`,
      returnByValue: true,
      awaitPromise: true,
    });
    if (exceptionDetails) throw new Error(result.description);
    return result.value;
  }

  // The dates are all that differ between two PDFs of the same thing.
  async function print() {
    await run(async () => {
      await new Promise(done => requestAnimationFrame(() => requestAnimationFrame(done)));
      for (const animation of document.getAnimations()) animation.finish();
    });
    const { data } = await ask("Page.printToPDF", { paperWidth: 8.27, paperHeight: 11.69 });
    return atob(data).replace(/\/(Creation|Mod)Date \(.*?\)/g, "");
  }

  await ask("Emulation.setDeviceMetricsOverride", { width, height, deviceScaleFactor: 1, mobile: false });
  await ask("Page.navigate", { url: `http://127.0.0.1:${server.address().port}/` });
  while (!(await run(() => document.querySelector(".board") !== null)));
  return { run, print };
}

// Scrolls the page and any dialog, and gives whether anything moved.
function scroll(left, top) {
  const boxes = [...document.querySelectorAll(".app, dialog")];
  for (const box of boxes) box.scrollTo(left, top);
  return boxes.some(box => box.scrollLeft + box.scrollTop > 0);
}

function click(label) {
  document.querySelector(`[aria-label^="${label}"]`).click();
}

// A break every 15 minutes, with the most delay, gives more rows than a timetable draws at once.
function lengthenTimetables() {
  const stint = document.querySelectorAll("fieldset input")[3];
  for (const [field, text] of [[stint, "0:15"], [document.querySelector(".delay input"), "180"]]) {
    field.value = text;
    for (const name of ["input", "change"]) field.dispatchEvent(new Event(name, { bubbles: true }));
  }
  [...document.querySelectorAll("button")].find(it => it.textContent === "Both").click();
}

const end = 99_999;
const allOver = [[100, 0], [end, 0], [0, 200], [100, 800], [0, end], [end, end]];

const cases = [
  { width: 1024, height: 700, scrolls: [[end, 0]] },
  { width: 1280, height: 720, scrolls: [[0, 450], [0, 500]] },
  { width: 390, height: 750, scrolls: allOver },
  { width: 820, height: 1100, scrolls: allOver },
  { width: 1024, height: 300, scrolls: allOver },
  { width: 1024, height: 300, scrolls: allOver, opener: "Timetable for Canal House" },
  { width: 1024, height: 300, scrolls: allOver, opener: "Bill for Harbour Lights" },
  {
    width: 1024,
    height: 700,
    scrolls: [[0, 1000], [0, 1500], [0, 2000], [0, end]],
    prepare: lengthenTimetables,
    opener: "Timetable for Canal House",
  },
];

try {
  for (const { width, height, scrolls, prepare, opener } of cases) {
    const tab = await openTab(width, height);
    if (prepare) await tab.run(prepare);
    if (opener) await tab.run(click, opener);
    const unscrolled = await tab.print();
    for (const [left, top] of scrolls) {
      const where = `${opener ?? "The board"} at ${width} x ${height}, scrolled to ${left}, ${top}`;
      if (!(await tab.run(scroll, left, top))) throw new Error(`${where}, nothing moved.`);
      if ((await tab.print()) === unscrolled) continue;
      console.error(`${where}, the printout is different.`);
      process.exitCode = 1;
    }
  }
} finally {
  server.close();
  await send("Browser.close").catch(() => chromium.kill());
  await exited;
  fs.rmSync(profile, { recursive: true, force: true, maxRetries: 5 });
}
