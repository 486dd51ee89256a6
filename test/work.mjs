#!/usr/bin/env node
// Twenty lots should be weighed within about three seconds. This holds the slowest known offers, and a
// spread of others, to a count of work that's the same on any machine. Chromium does about 1.5
// billion units a second.
import { execFileSync } from "node:child_process";

const mostWork = 4_500_000_000;
const styles = ["usual", "tiny", "one_supply", "one_store", "restless"];

// The slowest seeds were picked for one version of the search, and a change may slow down others.
const offers = styles.flatMap((style) => [
  `slowest_offer(:${style})`,
  ...[0, 1, 2, 3, 4, 5].map((seed) => `draw_offer(:${style}, ${seed})`),
]);

const calls = offers.map((offer) => `weigh(${offer}).advice.size`);
const report = JSON.parse(
  execFileSync("stet", [
    "eval", "site/src/rules/full_offers.tests", "--cost", "--json", "--for", "3m", ...calls,
  ]),
);

for (const [at, offer] of offers.entries()) {
  const { ending, results, work } = report.lines[at].cases[0];
  console.log(`${offer}: ${ending} after ${work} units of work, of ${mostWork} allowed`);
  if (!(ending === "finished" && results[0] === "20" && work <= mostWork)) process.exitCode = 1;
}
