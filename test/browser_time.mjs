#!/usr/bin/env node
// Times the page in Chromium as it loads, weighs the slowest known offer and draws it, which takes
// under two seconds. That shows what work.mjs can't, such as code that's slow only as JavaScript.
// A clock depends on the machine and its load, so the limit is loose and there are three tries.
import { execFileSync } from "node:child_process";

const mostMs = 6_000;

function scriptMs() {
  const report = execFileSync(
    "stet",
    ["profile", "site/src/long_offer.tests", "--only", "the slowest offer"],
    { encoding: "utf8" },
  );

  // A step's row has its times for scripts, layout and painting, and then its name.
  const steps = [...report.matchAll(/^ *(\d+\.\d) +\d+\.\d +\d+\.\d +[a-z]/gm)];
  if (steps.length === 0) throw new Error(`The profile has no steps:\n${report}`);
  return steps.reduce((total, step) => total + Number(step[1]), 0);
}

for (let tries = 0; tries < 3; tries++) {
  const ms = scriptMs();
  console.log(`The page's scripts took ${ms} ms, of ${mostMs} allowed`);
  if (ms <= mostMs) process.exit(0);
}

process.exit(1);
