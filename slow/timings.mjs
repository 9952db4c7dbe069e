#!/usr/bin/env node
// Times the built page in Chromium on large tombs, and fails if a paste, an edit or a reload is slower
// than README.md allows. It takes some minutes, so the gate doesn't run it.
//
//     stet build && slow/timings.mjs [WORD]    # WORD picks the tombs whose titles contain it
import { spawn } from "node:child_process";
import { once } from "node:events";
import fs from "node:fs";
import http from "node:http";
import os from "node:os";
import path from "node:path";

const site = process.env.SITE ?? "site/tmp/site";

// A tomb is a list of rows, each of a name, a length, a width and the names that it opens off.
const many = (count, row) => Array.from({ length: count }, (_, i) => row(i));

function generator(seed) {
  let state = seed + 1;
  const next = () => (state = (state * 48271) % 2147483647) / 2147483647;
  return next(), next(), next;
}

const entrance = ["A", 2, 1, []];
const cell = (name, ...doors) => [name, 4, 3, doors];

const hall_and_corridor = (cells, rooms) => [
  entrance,
  ["B", 16, 15, ["A"]],
  ...many(cells, i => cell(`C${i + 1}`, "B")),
  ...many(rooms, i => cell(`R${i + 1}`, i ? `R${i}` : "A")),
];

const grid = (rows, columns) => [entrance, ...many(rows * columns, i => cell(
  `G${i}`,
  ...(i % columns ? [`G${i - 1}`] : i ? [] : ["A"]),
  ...(i >= columns ? [`G${i - columns}`] : []),
))];

// Rooms of all sizes, each off any earlier one.
function rambling(rooms) {
  const random = generator(rooms);
  return many(rooms, i => [`R${i}`, 2 + 8 * random(), 2 + 8 * random(), i ? [`R${Math.floor(i * random())}`] : []]);
}

function catacomb(seed, cells) {
  const random = generator(seed);
  return [["R0", 6, 2, []], ...many(cells - 1, i => {
    const doors = many(random() < 0.3 ? 2 : 1, () => `R${Math.max(0, i - Math.floor(6 * random()))}`);
    return [`R${i + 1}`, 2.7 + 0.6 * random(), 2.2 + 0.6 * random(), [...new Set(doors)]];
  })];
}

// The same tomb with its sizes off by up to `error`. A share `lost` of the sizes is missing, and twice
// that share of the second doorways.
function roughly([first, ...rest], seed, error, lost) {
  const random = generator(seed + 1000);
  const about = length => length * (1 - error + 2 * error * random());
  return [first, ...rest.map(([name, length, width, doors]) => {
    const floor = random() < lost ? [null, null] : [about(length), about(width)];
    return [name, ...floor, doors.filter((_, i) => i == 0 || random() > 2 * lost)];
  })];
}

const as_text = rows =>
  rows.map(([name, ...rest]) => [name, rest[0]?.toFixed(2), rest[1]?.toFixed(2), rest[2].join(";")]).join("\n");

// Each has a title, the two accounts, whether their first rows are pinned, and the seconds allowed.
const tombs = [];

// The script make.py, which is beside these files, printed them.
for (const seed of [0, 4, 10, 38]) {
  const rows = fs.readFileSync(`site/src/rules/catacombs/seed_${seed}.csv`, "utf8");
  tombs.push([`pinned, saved catacomb ${seed}`, rows, rows, true, 10]);
}

for (let seed = 0; seed < 20; seed++) {
  const rows = catacomb(seed, 150);
  for (const [kind, error, lost] of [["careful", 0.03, 0], ["rough", 0.08, 0.05]]) {
    const scan = roughly(rows, seed, error, lost);
    tombs.push([`pinned, ${kind} catacomb ${seed}`, as_text(rows), as_text(scan), true, 10]);
  }
}

for (const [cells, rooms] of [[40, 80], [100, 200]]) {
  const rows = as_text(hall_and_corridor(cells, rooms));
  tombs.push([`no pin, ${cells} cells and a corridor of ${rooms}`, rows, rows, false, 5]);
}

for (const size of [20, 40, 80, 150, 300]) {
  const shapes = {
    hall: hall_and_corridor(size - 2, 0),
    corridor: hall_and_corridor(0, size - 2),
    ladder: grid(size / 2, 2),
    grid: grid(size / 10, 10),
    "rambling tomb": rambling(size),
    catacomb: catacomb(4, size),
  };
  for (const [shape, rows] of Object.entries(shapes)) {
    const [notes, scan] = [as_text(rows), as_text(roughly(rows, size, 0.08, 0.05))];
    tombs.push([`no pin, ${shape} of ${size}`, notes, notes, false, 5]);
    tombs.push([`no pin, rough ${shape} of ${size}`, notes, scan, false, 5]);
  }
}

// Opens a browser, and returns a function that sends it a command of the DevTools protocol.
async function open_browser() {
  const profile = fs.mkdtempSync(path.join(os.tmpdir(), "timings-"));
  const flags = ["--headless", "--no-sandbox", "--remote-debugging-port=0", `--user-data-dir=${profile}`];
  const browser = spawn(process.env.CHROME_PATH ?? "chromium", [...flags, "about:blank"], { detached: true });
  process.on("SIGINT", () => process.exit(1)).on("SIGTERM", () => process.exit(1)).on("exit", () => {
    process.kill(-browser.pid, "SIGKILL");
    fs.rmSync(profile, { recursive: true, force: true, maxRetries: 9 });
  });

  const host = await new Promise(found => browser.stderr.on("data", text => {
    const address = /ws:\/\/([^/]+)/.exec(text);
    if (address) found(address[1]);
  }));
  const tab = await (await fetch(`http://${host}/json/new`, { method: "PUT" })).json();
  const socket = new WebSocket(tab.webSocketDebuggerUrl);
  await once(socket, "open");

  const waiting = [];
  socket.onmessage = ({ data }) => waiting[JSON.parse(data).id]?.(JSON.parse(data).result);
  return (method, params) =>
    new Promise(done => socket.send(JSON.stringify({ id: waiting.push(done) - 1, method, params })));
}

const types = { ".js": "text/javascript", ".html": "text/html", ".svg": "image/svg+xml" };
const server = http.createServer((request, reply) => {
  const file = path.join(site, request.url == "/" ? "index.html" : request.url);
  if (!fs.existsSync(file)) return reply.writeHead(404).end();
  reply.writeHead(200, { "content-type": types[path.extname(file)] }).end(fs.readFileSync(file));
});
await once(server.listen(0, "127.0.0.1"), "listening");
const send = await open_browser();

// Runs some code in the page, and waits until the page has been drawn again.
async function run(code) {
  const expression = `(async () => {
    const drawn = () => new Promise(done => requestAnimationFrame(() => setTimeout(done)));
    const click = name => ([...document.querySelectorAll("button")]
      .find(it => it.textContent == name).click(), drawn());
    const type = (label, text) => {
      const field = Object.assign(document.querySelector('[aria-label="' + label + '"]'), { value: text });
      for (const name of ["input", "change"]) field.dispatchEvent(new Event(name, { bubbles: true }));
      return drawn();
    };
    while (!document.querySelector("#room-figure")) await drawn();
    ${code};
    await drawn();
    return document.querySelector("#room-figure .figure").textContent + " paired"
      + (/too tangled|No first pins/.exec(document.body.textContent)?.[0].replace(/^/, ", ") ?? "");
  })()`;
  const answer = await send("Runtime.evaluate", { expression, awaitPromise: true });
  if (!answer || answer.exceptionDetails) throw new Error(JSON.stringify(answer));
  return answer.result.value;
}

const load = () => send("Page.navigate", { url: `http://127.0.0.1:${server.address().port}/` }).then(() => run(""));
const paste = (table, rows) => run(`await click("${table}"); await click("Paste rows");
  await type("Rows", ${JSON.stringify(rows)}); await click("Add these rows")`);

async function start_with(name, is_pinned) {
  const account = { spaces: [[0, { name }]], doors: [] };
  const survey = { notes: account, scan: account, pins: { partners: is_pinned ? [[0, 0]] : [] } };
  await run(`localStorage.setItem("survey", ${JSON.stringify(JSON.stringify(survey))})`);
  if (await load() != `${Number(is_pinned)} of 1 paired`) throw new Error("The first survey didn't open.");
}

await load();
for (const [title, notes, scan, is_pinned, limit] of tombs.filter(it => it[0].includes(process.argv[2] ?? ""))) {
  await start_with(notes.split(",")[0], is_pinned);
  await paste("Old rooms", notes);
  const steps = {
    "second paste": () => paste("Scanned chambers", scan),
    "new find": () => paste("Finds", "1,Jar"),
    "new name": () => run(`await type("Name of the tomb", "Another")`),
    reload: load,
  };

  let outcome, slowest = 0;
  for (const [name, step] of Object.entries(steps)) {
    const started = performance.now();
    const alarm = setTimeout(() => {
      console.error(`FAILED: ${title}: the ${name} took over ${limit} s.`);
      process.exit(1);
    }, 1000 * limit);
    outcome = await step();
    clearTimeout(alarm);
    slowest = Math.max(slowest, performance.now() - started);
  }

  console.log(`${title}: ${outcome}, at most ${(slowest / 1000).toFixed(1)} s`);
}

process.exit(0);
