#!/usr/bin/env node
// In a sleep, the date moves on and the page's timers don't. A page test's clock can't do that.
import assert from "node:assert/strict";
import { withPage } from "./lib/chromium.mjs";

const minute = 60_000;
const textOf = (selector) => `document.querySelector("${selector}")?.textContent`;

await withPage("2027-02-21T03:00Z", async (page) => {
  await page.click("New night");
  await page.log("SS Ard 22:00 B5V5C");

  await page.run(`clockAhead += ${30 * minute}`);
  await page.click("Local time");
  assert.equal(await page.run(textOf(".reminder")), undefined);

  await page.run(`clockAhead += ${(24 * 60 - 30) * minute}`);
  await page.click("Local time");
  assert.match(await page.until(textOf(".reminder")), /^This log is for 20–21 February 2027\./);

  await page.click("start a new night");
  await page.log("SS Ard 23:10 C5V5D");
  assert.match(await page.run(textOf(".paper")), /2027-02-21 23:10 {2}11\.9 /);
});
