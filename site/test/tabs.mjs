#!/usr/bin/env node
// One tab at a time has the notebooks, even when things happen that a page test can't cause: a tab
// crashes, misses the news of a save, or is brought back from the back/forward cache.
import { inChromium, withSite } from "./chromium.mjs";

const waiting = "open in another tab";

// A tab that dies just after a save never tells the others of it.
const missAllNews = `
  BroadcastChannel.prototype.postMessage = () => {};
  addEventListener("storage", (event) => event.stopImmediatePropagation());`;

async function answer(tab, form, tally) {
  await tab.send("Page.bringToFront");
  await tab.until("a field to answer in", `document.activeElement.id === "answer"`);
  await tab.type(form);
  await tab.click("Save answer");
  await tab.sees(tally);

  // The page objects to being closed until its save is on disk.
  await tab.until("a save", `dispatchEvent(new Event("beforeunload", { cancelable: true }))`);
}

await withSite(({ home, profile }) =>
  inChromium(profile, async (_, openTab) => {
    async function open(address, source = missAllNews) {
      const tab = await openTab();
      await tab.send("Page.enable");
      await tab.send("Page.addScriptToEvaluateOnNewDocument", { source });
      await tab.visit(address);
      return tab;
    }

    const example = `${home}?notebook=example`;
    const first = await open(home);
    await first.click("Try the Quechua example");
    await first.click("Begin the session");
    const second = await open(example);
    await second.sees(waiting);
    const third = await open(example);
    await third.sees(waiting);

    await answer(first, "huk", "1 answer this session");
    await first.crash();
    await second.sees("1 answer this session");
    await answer(second, "iskay", "2 answers this session");
    await third.sees(waiting);

    await second.visit("about:blank");
    await third.sees("2 answers this session");
    await answer(third, "kimsa", "3 answers this session");
    await second.send("Runtime.evaluate", { expression: "history.back()" });
    await second.sees(waiting);
    await third.send("Page.close");
    await second.sees("3 answers this session");

    // A tab that's alone isn't left waiting, after its own crash or in a browser with no locks.
    await second.crash();
    for (const source of [
      "",
      "delete Navigator.prototype.locks",
      `LockManager.prototype.request = () => Promise.reject(new DOMException("", "SecurityError"))`,
    ]) {
      const alone = await open(example, source);
      await alone.sees("3 answers this session");
      if (source) await alone.sees("Use just one tab");
      await alone.send("Page.close");
    }
  }),
);
