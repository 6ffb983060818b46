#!/usr/bin/env node
// Kills Chromium five seconds after some writing, which no page test can do. Chromium puts
// localStorage on disk a few seconds after its first change, but may then wait a minute.
import assert from "node:assert/strict";
import { writeFileSync } from "node:fs";
import { setTimeout as sleep } from "node:timers/promises";
import { chromium, serve, withBrowser } from "./support/browser.mjs";

const first = "a = 1\nupdate First\na = 2";
const second = "a = 3\nupdate Second\na = 4";

async function use(browser, script) {
  await browser.click("Edit the script");
  await browser.type(script);
  await browser.click("Use this script");
}

// Gives what storage and the editor's list show once the page has been opened again.
async function crash(browser) {
  await sleep(5000);
  await browser.kill();
  await browser.start();
  const stored = await browser.texts(".settings dd");
  await browser.click("Edit the script");
  return { stored, listed: await browser.texts(".kept button:first-child") };
}

async function typingAndUsingOutlastACrash(browser) {
  await use(browser, first);
  await sleep(8000);
  await use(browser, second);
  await browser.click("Edit the script");
  await browser.type("half = ");
  assert.deepEqual(await crash(browser), {
    stored: ["3"],
    listed: ["3. Unfinished", "2. Second", "1. First"],
  });
}

async function deletingOutlastsACrash(browser) {
  await use(browser, first);
  await use(browser, second);
  await sleep(8000);
  await browser.click("Edit the script");
  await browser.click("Delete 1. First");
  await browser.click("Delete");
  assert.deepEqual(await crash(browser), { stored: ["3"], listed: ["1. Second"] });
}

if (!chromium) {
  writeFileSync(process.env.SKIP_FILE, "Chromium wasn't found.");
  process.exit(0);
}

const server = await serve(process.env.SITE, process.env.PORT ?? 0);
const url = `http://127.0.0.1:${server.address().port}`;
for (const steps of [typingAndUsingOutlastACrash, deletingOutlastsACrash]) {
  await withBrowser(url, steps).catch((error) => {
    console.error(`${steps.name}: ${error.message}`);
    process.exitCode = 1;
  });
}
