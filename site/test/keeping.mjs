#!/usr/bin/env node
// Page tests fake the request to keep the page's data for good. This has the built page make it, to
// a browser that only answers once a session has begun.
import { inChromium, withSite } from "./chromium.mjs";

const source = `
  window.checks = [];
  window.requests = [];
  StorageManager.prototype.persisted = () => new Promise((answer) => checks.push(answer));
  StorageManager.prototype.persist = () => new Promise((answer) => requests.push(answer));`;

await withSite(({ home, profile }) =>
  inChromium(profile, async (tab) => {
    const back = () => tab.send("Runtime.evaluate", { expression: "history.back()" });

    await tab.send("Page.enable");
    await tab.send("Page.addScriptToEvaluateOnNewDocument", { source });
    await tab.visit(home);
    await tab.click("Try the Quechua example");
    await tab.until("a check for an earlier answer", "checks.length === 1");
    await tab.click("Begin the session");
    await tab.sees("0 answers this session");
    await tab.send("Runtime.evaluate", { expression: "checks[0](false)" });
    await tab.click("End session");
    await tab.until("no request during the session", "requests.length === 0");

    await tab.click("End it");
    await tab.until("another check", "checks.length === 2");
    await tab.send("Runtime.evaluate", { expression: "checks[1](false)" });
    await tab.until("a request", "requests.length === 1");
    await back();
    await tab.sees("may be cleared");

    await tab.click("Try the Quechua example");
    await tab.click("Begin the session");
    await tab.sees("0 answers this session");
    await tab.send("Runtime.evaluate", { expression: "requests[0](true)" });
    await back();
    await tab.sees("Your notebooks");
    await tab.until(
      "no warning, and no second request",
      `!document.body.innerText.includes("may be cleared") && requests.length === 1`,
    );
  }),
);
