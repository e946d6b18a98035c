#!/usr/bin/env node
// Prints the built catalog page to PDF in Chromium, and reads back the refs on each sheet. A page
// test can lay the page out for print, but can't break it into sheets.
import assert from "node:assert/strict";
import { spawn } from "node:child_process";
import { once } from "node:events";
import { existsSync, mkdirSync, mkdtempSync, readFileSync, rmSync, writeFileSync } from "node:fs";
import { createServer } from "node:http";
import { tmpdir } from "node:os";
import { extname, join } from "node:path";
import { inflateSync } from "node:zlib";

// In inches.
const a4 = { paperWidth: 8.27, paperHeight: 11.69 };
const a4Sideways = { paperWidth: 11.69, paperHeight: 8.27 };
const letter = { paperWidth: 8.5, paperHeight: 11 };

function serveSite() {
  const types = { ".html": "text/html", ".js": "text/javascript", ".css": "text/css" };
  return createServer((request, response) => {
    const file = join(process.env.SITE, request.url === "/" ? "index.html" : request.url);
    if (!existsSync(file)) return response.writeHead(404).end();
    response.writeHead(200, { "content-type": types[extname(file)] ?? "text/plain" });
    response.end(readFileSync(file));
  }).listen(0, "127.0.0.1");
}

// Returns a function that sends a DevTools command, and waits for its answer.
function connect(chromium) {
  const waiting = [];
  let unread = "";
  chromium.stdio[4].setEncoding("utf8").on("data", text => {
    const messages = (unread + text).split("\0");
    unread = messages.pop();
    for (const message of messages.map(it => JSON.parse(it))) waiting[message.id]?.(message);
  });

  return async (method, params, sessionId) => {
    const { result, error } = await new Promise(resolve => {
      const id = waiting.push(resolve) - 1;
      chromium.stdio[3].write(JSON.stringify({ id, method, params, sessionId }) + "\0");
    });
    assert.ok(!error, `${method}: ${error?.message}`);
    return result;
  };
}

async function print(send, job, paper) {
  const { targetId } = await send("Target.createTarget", { url: "about:blank" });
  const { sessionId } = await send("Target.attachToTarget", { targetId, flatten: true });
  const tell = (method, params) => send(method, params, sessionId);
  async function until(expression) {
    while (!(await tell("Runtime.evaluate", { expression })).result.value) {
      await new Promise(resolve => setTimeout(resolve, 100));
    }
  }

  await tell("Page.enable");
  const source = `localStorage.setItem("job", ${JSON.stringify(JSON.stringify(job))})`;
  await tell("Page.addScriptToEvaluateOnNewDocument", { source });
  await tell("Page.navigate", { url: `http://127.0.0.1:${server.address().port}/` });
  await until(`document.querySelectorAll(".screens [role=tab]")[2]?.click(),
    document.querySelector(".leaf tbody tr") !== null`);
  const { data } = await tell("Page.printToPDF", paper);
  await send("Target.closeTarget", { targetId });
  return Buffer.from(data, "base64");
}

// Returns each sheet's runs of text, with how far across it each begins, in points. This reads only
// as much of PDF as Chromium writes.
function sheetsOf(pdf) {
  const bodies = pdf.toString("latin1").matchAll(/^(\d+) 0 obj\n(.*?)\nendobj$/gms);
  const objects = new Map([...bodies].map(([, id, body]) => [id, body]));
  const linked = (body, name) => objects.get(body.match(`/${name} (\\d+) 0 R`)[1]);
  const stream = body =>
    inflateSync(Buffer.from(body.match(/stream\n(.*)\nendstream/s)[1], "latin1")).toString();

  function lettersOf(font) {
    const [table, letters] = [stream(linked(font, "ToUnicode")), new Map()];
    const rows = table.split("endcodespacerange")[1].matchAll(/^<(\w+)> (?:<(\w+)> )?<(\w{4})/gm);
    for (const row of rows) {
      const [first, last, code] = [row[1], row[2] ?? row[1], row[3]].map(it => parseInt(it, 16));
      for (let at = first; at <= last; at++) letters.set(at, String.fromCharCode(code + at - first));
    }

    return letters;
  }

  return [...objects.values()].filter(body => /\/Type \/Page\b/.test(body)).map(page => {
    const [runs, saved] = [[], []];
    let [scale, offset, letters] = [1, 0, null];
    for (const line of stream(linked(page, "Contents")).split("\n")) {
      const words = line.split(" ");
      switch (words.at(-1)) {
        case "q": saved.push([scale, offset]); break;
        case "Q": [scale, offset] = saved.pop(); break;
        case "cm": [scale, offset] = [scale * words[0], offset + scale * words[4]]; break;
        case "BT": runs.push({ text: "" }); break;
        case "Tf": letters = lettersOf(linked(page, words[0].slice(1))); break;
        case "Tm": runs.at(-1).x ??= offset + scale * words[4]; break;
        case "Tj":
          for (const glyph of words.at(-2).match(/\w{2,4}/g)) {
            runs.at(-1).text += letters.get(parseInt(glyph, 16));
          }
      }
    }

    return runs;
  });
}

// Returns each sheet's left and right columns, whose lines are like "38 SD-412". A column has
// to have the headings once if it has any lines.
function columnsOf(pdf, paper) {
  return sheetsOf(pdf).map(runs => {
    const columns = [[], []], headings = [0, 0];
    runs.forEach(({ text, x }, at) => {
      const side = x < paper.paperWidth * 72 / 2 ? 0 : 1;
      const part = runs[at + 1]?.text.match(/^\[?([A-Z]+-\d+)\]?$/)?.[1];
      if (/^\d+$/.test(text) && part) columns[side].push(`${text} ${part}`);
      if (text === "Ref") headings[side] += 1;
    });
    assert.deepEqual(headings, columns.map(lines => Math.min(lines.length, 1)));
    return columns;
  });
}

// Adds unshown pieces to the finished sample. With a `gap` before each, their callouts are typed.
function finishedSample(unshown, gap = 0) {
  const job = JSON.parse(readFileSync("site/src/finished_job.json", "utf8"));
  const { nodes, callouts } = job.figure;
  for (let i = 0; i < unshown; i++) {
    const number = `U-${i}`;
    nodes.push({ type: "piece", id: 48 + i, number, unshown_count: 1 });
    callouts.places.push(...Array(gap).fill(null), number);
    if (gap > 0) (callouts.typed ??= []).push(number);
  }

  return job;
}

function oneLine() {
  const nodes = Array.from({ length: 48 }, (_, id) => ({ type: "piece", id, number: "A-1" }));
  return { figure: { rows: 6, nodes, callouts: { places: ["A-1"] } }, parts_csv: "" };
}

async function expectPrinted(send, name, job, paper) {
  const pdf = await print(send, job, paper);
  mkdirSync("tmp/printed", { recursive: true });
  writeFileSync(`tmp/printed/${name}.pdf`, pdf);
  const sheets = columnsOf(pdf, paper);

  // Every line is printed once, in order, and a sheet has both columns in use before the next.
  const lines = job.figure.callouts.places.flatMap((part, at) => part ? `${at + 1} ${part}` : []);
  assert.deepEqual(sheets.flat(2), lines);
  const listing = sheets.filter(columns => columns.flat().length > 0);
  assert.ok(listing.slice(0, -1).flat().every(column => column.length > 0));
  return sheets;
}

const server = serveSite();
const profile = mkdtempSync(join(tmpdir(), "print-"));
const chromium = spawn(
  process.env.CHROME_PATH ?? "chromium",
  ["--headless", "--no-sandbox", "--remote-debugging-pipe", `--user-data-dir=${profile}`],
  { stdio: ["ignore", "ignore", "ignore", "pipe", "pipe"], timeout: 240_000 },
);
const closed = once(chromium, "close").then(() => server.close());
const send = connect(chromium);
try {
  assert.equal((await expectPrinted(send, "finished", finishedSample(0), a4)).length, 1);
  assert.ok((await expectPrinted(send, "140-lines", finishedSample(100), a4)).length > 1);
  await expectPrinted(send, "typed-on-letter", finishedSample(100, 8), letter);
  await expectPrinted(send, "sideways", finishedSample(100), a4Sideways);
  await expectPrinted(send, "one-line", oneLine(), a4);
} finally {
  send("Browser.close");
  await closed;
  rmSync(profile, { recursive: true, maxRetries: 5 });
}
