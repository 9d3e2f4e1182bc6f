#!/usr/bin/env node
// Every form in the downloaded tables has to be readable, on a phone, a laptop and paper. A page
// test can't open a download, so this downloads the file from the built site and measures its words.
import assert from "node:assert/strict";
import { readFile, rm, writeFile } from "node:fs/promises";
import { join } from "node:path";
import { setTimeout as sleep } from "node:timers/promises";
import { inChromium, withSite } from "./chromium.mjs";

// The paper is upright A4, less the browser's margins of 1 cm.
const media = [
  { name: "a phone", media: "screen", width: 390 },
  { name: "a laptop", media: "screen", width: 1200 },
  { name: "paper", media: "print", width: 718 },
  { name: "paper, in a wide font", media: "print", width: 718, font: "DejaVu Serif" },
];

const persons = [
  ["1SG", "first", "singular", "", "I", "ni"],
  ["2SG", "second", "singular", "", "you", "nki"],
  ["3SG", "third", "singular", "", "she", "n"],
  ["1PL.INCL", "first", "plural", "incl", "we (you too)", "nchik"],
  ["1PL.EXCL", "first", "plural", "excl", "we (but not you)", "yku"],
  ["2PL", "second", "plural", "", "you all", "nkichik"],
  ["3PL", "third", "plural", "", "they", "nku"],
].map(([gloss, person, number, kind, words, ending]) => ({
  gloss,
  subject: { person, number, kind },
  words,
  ending,
}));

const stems = { walk: "puri", sing: "taki", work: "llamkʼa", speak: "rima" };

const infixes = {
  present: "",
  past: "rqa",
  future: "nqa",
  progressive: "chka",
  "narrative past": "sqa",
  conditional: "man",
  "past progressive": "chkarqa",
  habitual: "q",
  imperative: "y",
  causative: "chi",
};

const oddForms = {
  "walk 1SG past": ["purirani", "purirqani"],
  "sing 1SG past": ["takiq karqani"],
};

function quechua(tenseCount) {
  return {
    name: `Quechua in ${tenseCount} tenses`,
    verbs: Object.keys(stems),
    persons,
    tenses: Object.keys(infixes).slice(0, tenseCount),
    formsOf: (verb, { gloss, ending }, tense) =>
      oddForms[`${verb} ${gloss} ${tense}`] ?? [stems[verb] + infixes[tense] + ending],
  };
}

// The widest letters, other scripts, and the marks that a browser would break a word at.
const alphabets = ["aiklnpqruyʼñ", "Wm", "ШЩЮжÆ", "ab-:ˈ/", "王小明笑", "אתמול", "ʃχŋʰɰ"];

// A plan and forms that are drawn from the seed. Many words have just 20 letters, and some more.
function drawn(seed) {
  let state = seed;
  const below = (count) => (state = (state * 48271 + 11) % 2147483647) % count;
  const oneOf = (items) => items[below(items.length)];
  const some = (most, make) => Array.from({ length: 1 + below(most) }, (_, at) => make(at));

  function word() {
    const letters = [...oneOf(alphabets)];
    const length = oneOf([1 + below(20), 1 + below(8), 20, 21 + below(100)]);
    return Array.from({ length }, () => oneOf(letters)).join("");
  }

  const phrase = () => some(3, word).join(oneOf([" ", " ", "  ", "\u00a0"]));
  return {
    name: `The plan from seed ${seed}`,
    verbs: [phrase()],
    persons: some(4, (at) => {
      const kind = `${at}${word()}`;
      const subject = { person: "first", number: "plural", kind };
      return { gloss: `1PL.${kind.toUpperCase()}`, subject, words: phrase() };
    }),
    tenses: some(30, (at) => `${phrase()}${at}`),
    formsOf: () => [...new Set(some(2, phrase))],
  };
}

// Its notebook file, and the forms that belong under each verb, person and tense.
function written({ verbs, persons, tenses, formsOf }) {
  const answers = [];
  const expected = {};
  for (const verb of verbs) {
    for (const person of persons) {
      for (const tense of tenses) {
        const forms = formsOf(verb, person, tense);
        expected[`‘${verb}’ ${person.gloss} ${tense}`] = forms;
        const cell = { verb, subject: person.subject, tense };
        for (const form of forms) answers.push({ cell, question: "?", session: 1, form });
      }
    }
  }

  const plan = {
    verbs: verbs.map((meaning) => ({ meaning })),
    pronouns: persons.map(({ subject, words }) => ({ subject, words })),
    tenses: tenses.map((name) => ({ name, templates: ["{person} {verb}"] })),
  };
  const file = JSON.stringify({ cover: { language: "Quechua" }, plan, record: { answers } });
  return { file, expected };
}

// Runs in the downloaded page. It gives the forms under each verb, person and tense, and the faults.
function read(isPaper) {
  const faults = [];
  const forms = {};

  // Each word of the element, with a box for each piece that it's drawn in.
  function wordsIn(element) {
    const words = [{ text: "", boxes: [] }];
    const walker = document.createTreeWalker(element, NodeFilter.SHOW_ALL);
    for (let node; (node = walker.nextNode()); ) {
      if (node.matches?.("i, small, br")) words.push({ text: "", boxes: [] });
      for (const match of node.data?.matchAll(/(\s+)|\S+/g) ?? []) {
        if (match[1]) {
          words.push({ text: "", boxes: [] });
          continue;
        }
        const range = new Range();
        range.setStart(node, match.index);
        range.setEnd(node, match.index + match[0].length);
        words.at(-1).text += match[0];
        words.at(-1).boxes.push(...range.getClientRects());
      }
    }
    return words.filter((it) => it.text);
  }

  const isBelow = (box, other) => box.top > other.top + other.height / 2;

  // How far to the right a reader can see, by scrolling if it's a screen.
  function reach(table) {
    const frame = table.parentElement;
    const overflow = getComputedStyle(frame).overflowX;
    const { left, right } = frame.getBoundingClientRect();
    if (overflow === "visible") return document.documentElement.clientWidth;
    return overflow === "auto" && !isPaper ? left + frame.scrollWidth : right;
  }

  for (const table of document.querySelectorAll("table")) {
    const edge = reach(table);
    for (const cell of table.querySelectorAll("th, td")) {
      const { left, right } = cell.getBoundingClientRect();
      for (const { text, boxes } of wordsIn(cell)) {
        const isShort = text.length <= 40 && (text.match(/\p{L}/gu) ?? []).length <= 20;
        if (isShort && boxes.some((it) => isBelow(it, boxes[0]))) faults.push(`${text} is broken`);
        if (boxes.some((it) => it.left < left || it.right > right)) faults.push(`${text} overlaps`);
        if (boxes.some((it) => it.left < 0 || it.right > edge)) faults.push(`${text} is cut off`);
      }
    }

    // Only a form's first line starts at the cell's margin, so its others don't look like forms.
    for (const form of table.querySelectorAll("i")) {
      const boxes = wordsIn(form).flatMap((it) => it.boxes);
      const margin = Math.min(...boxes.filter((it) => !isBelow(it, boxes[0])).map((it) => it.left));
      if (boxes.some((it) => isBelow(it, boxes[0]) && it.left < margin + 8)) {
        faults.push(`${form.textContent} looks like two forms`);
      }
      const next = form.closest("td").querySelectorAll("i");
      const after = next[[...next].indexOf(form) + 1];
      if (after && !isBelow(wordsIn(after)[0].boxes[0], boxes.at(-1))) {
        faults.push(`${form.textContent} runs into the next form`);
      }
    }

    const verb = table.closest("section").querySelector("h2").textContent;
    const [heading, ...rows] = table.rows;
    for (const row of rows) {
      for (const cell of [...row.cells].slice(1)) {
        const tense = heading.cells[cell.cellIndex].textContent;
        const place = `${verb} ${wordsIn(row.cells[0])[0].text} ${tense}`;
        if (forms[place]) faults.push(`${place} is there twice`);
        forms[place] = [...cell.querySelectorAll("i")].map((it) => it.textContent);
      }
    }
  }

  if (document.scripts.length > 0) faults.push("it has a script");
  return { forms, faults };
}

// Opens the notebook file in the page, and returns where its tables were saved.
async function downloadTables(tab, home, folder, file) {
  const [chosen, saved] = ["chosen.json", "quechua-tables.html"].map((it) => join(folder, it));
  await writeFile(chosen, file);
  await rm(saved, { force: true });
  await tab.send("Page.setDownloadBehavior", { behavior: "allow", downloadPath: folder });
  await tab.visit(home);
  await tab.sees("Open a notebook file");
  const expression = `document.querySelector("input[type=file]")`;
  const { objectId } = (await tab.send("Runtime.evaluate", { expression })).result;
  await tab.send("DOM.setFileInputFiles", { files: [chosen], objectId });
  await tab.click("Export");
  await tab.sees("Notebook file");
  await tab.evaluate(`document.querySelector("[aria-label='Download Tables']").click()`);
  for (let tries = 0; tries < 600; tries++) {
    if ((await readFile(saved, "utf8").catch(() => "")).includes("</html>")) return saved;
    await sleep(100);
  }
  throw new Error("The tables weren't downloaded.");
}

const seeds = Array.from({ length: 16 }, (_, at) => at + 1);
const samples = [...seeds.map(drawn), ...[3, 6, 10].map(quechua)];

await withSite(async ({ home, profile }) => {
  await inChromium(profile, async (guide, openTab) => {
    for (const sample of samples) {
      const { file, expected } = written(sample);
      await guide.send("Page.bringToFront");
      const path = await downloadTables(guide, home, profile, file);
      const tab = await openTab();
      await tab.visit(`file://${path}`);
      await tab.sees("The next session");
      for (const { name, media: kind, width, font } of media) {
        await tab.send("Emulation.setEmulatedMedia", { media: kind });
        await tab.send("Emulation.setScrollbarsHidden", { hidden: true });
        const device = { width, height: 800, deviceScaleFactor: 1, mobile: false };
        await tab.send("Emulation.setDeviceMetricsOverride", device);
        if (font) await tab.evaluate(`document.body.style.fontFamily = "${font}"`);
        const { forms, faults } = await tab.evaluate(`(${read})(${kind === "print"})`);
        const summary = `${faults.length} faults, such as: ${faults.slice(0, 3).join("; ")}`;
        assert(faults.length === 0, `${sample.name}, on ${name}, has ${summary}`);
        assert.deepEqual(forms, expected);
      }
      await tab.send("Page.close");
    }
  });
});
