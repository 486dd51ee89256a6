#!/usr/bin/env node
// Twenty lots should be weighed within about three seconds, and five at once. This holds the slowest
// drawn offers, and a spread of others, to a count of work that's the same on any machine. Chromium
// does at least 1.5 billion units a second.
import { execFileSync } from "node:child_process";

const mostWork = { 5: 300_000_000, 20: 4_500_000_000 };
const styles = ["usual", "tiny", "one_supply", "one_store", "restless", "short_dated"];

// The slowest seeds were picked for one version of the search, and a change may slow down others.
const offers = styles.flatMap((style) => [
  [`slowest_short_offer(:${style})`, 5],
  [`slowest_offer(:${style})`, 20],
  ...[0, 1, 2, 3, 4, 5].map((seed) => [`draw_offer(:${style}, ${seed})`, 20]),
]);

const calls = offers.map(([offer]) => `weigh(${offer}).advice.size`);
const report = JSON.parse(
  execFileSync("stet", [
    "eval", "site/src/rules/full_offers.tests", "--cost", "--json", "--for", "3m", ...calls,
  ]),
);

for (const [at, [offer, lots]] of offers.entries()) {
  const { ending, results, work } = report.lines[at].cases[0];
  const most = mostWork[lots];
  console.log(`${offer}: ${ending} after ${work} units of work, of ${most} allowed`);
  if (!(ending === "finished" && results[0] === `${lots}` && work <= most)) process.exitCode = 1;
}
