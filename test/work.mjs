#!/usr/bin/env node
// Twenty lots should be weighed within about 4.5 seconds, and five at once. This holds the slowest
// drawn offers, and a spread of others, to a count of work that's the same on any machine. Chromium
// does at least 1.5 billion units a second. With a margin, weighing may take twice as long.
import { execFileSync } from "node:child_process";

const mostWork = { 5: 450_000_000, 20: 6_750_000_000 };
const styles = ["usual", "tiny", "one_supply", "one_store", "restless", "short_dated"];

// The slowest seeds were picked for one version of the search, and a change may slow down others.
const offers = styles.flatMap((style) => [
  [`slowest_short_offer(:${style})`, 5],
  [`slowest_offer(:${style})`, 20],
  ...[0, 1, 2, 3, 4, 5].map((seed) => [`draw_offer(:${style}, ${seed})`, 20]),
]);

const trials = [
  ...offers.map(([offer, lots]) => [`weigh(${offer}, limit: 3)`, lots, mostWork[lots]]),
  ...offers
    .filter(([offer]) => offer.startsWith("slowest"))
    .flatMap(([offer, lots]) =>
      [10, 30, 50].map((margin) => [`weigh_with_margin(${offer}, ${margin})`, lots, 2 * mostWork[lots]]),
    ),
];

const calls = trials.map(([call]) => `${call}.advice.size`);
const report = JSON.parse(
  execFileSync("stet", [
    "eval", "site/src/rules/full_offers.tests", "--cost", "--json", "--for", "6m", ...calls,
  ]),
);

for (const [at, [call, lots, most]] of trials.entries()) {
  const { ending, results, work } = report.lines[at].cases[0];
  console.log(`${call}: ${ending} after ${work} units of work, of ${most} allowed`);
  if (!(ending === "finished" && results[0] === `${lots}` && work <= most)) process.exitCode = 1;
}
