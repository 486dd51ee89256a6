#!/usr/bin/env node
// Twenty lots should be weighed within about a second. This holds the slowest known offers to a
// count of work, which is the same on any machine. Chromium does about 1.5 billion units a second.
import { execFileSync } from "node:child_process";

const mostWork = 2_200_000_000;
const styles = ["usual", "tiny", "one_supply", "one_store", "restless"];

const calls = styles.map((style) => `weigh(slowest_offer(:${style})).advice.size`);
const report = JSON.parse(
  execFileSync("stet", ["eval", "site/src/rules/full_offers.tests", "--cost", "--json", ...calls]),
);

for (const [at, style] of styles.entries()) {
  const { ending, results, work } = report.lines[at].cases[0];
  console.log(`${style}: ${ending} after ${work} units of work, of ${mostWork} allowed`);
  if (!(ending === "finished" && results[0] === "20" && work <= mostWork)) process.exitCode = 1;
}
