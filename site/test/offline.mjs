#!/usr/bin/env node
// After one visit, the released page has to work with no network. A page test has no service
// worker, so this visits the built site in Chromium, stops the server, and starts Chromium again.
import { inChromium, withSite } from "./chromium.mjs";

await withSite(async ({ home, server, profile }) => {
  await inChromium(profile, async (tab) => {
    await tab.visit(home);
    await tab.sees("Start a notebook");
    await tab.until(
      "the page to keep a copy of itself",
      `navigator.serviceWorker.getRegistration().then((it) => it?.active?.state === "activated")`,
    );
  });

  server.close();
  server.closeAllConnections();

  await inChromium(profile, async (tab) => {
    await tab.visit(`${home}?notebook=gone`);
    await tab.click("Try the Quechua example");
    await tab.until("its styles", `getComputedStyle(document.body, "::before").height === "8px"`);
    await tab.click("Begin the session");
    await tab.until("a field to answer in", `document.activeElement.id === "answer"`);
    await tab.type("mana-llikayuq");
    await tab.click("Save answer");
    await tab.sees("1 answer this session");
    await tab.click("End session");
    await tab.click("End it");
    await tab.click("Tables");
    await tab.sees("mana-llikayuq");
  });
});
