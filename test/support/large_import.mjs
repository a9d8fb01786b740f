// Imports of 5,000 rows, in the shapes that could be slow or too large.
import assert from "node:assert/strict";
import { setTimeout as sleep } from "node:timers/promises";
import { addPledge, addSponsor } from "./pledges.mjs";
import { call, withServer } from "./server.mjs";

const maxRows = 5_000;
let today;

// `cells` gives what's special about each row.
function rowsOf(cells, count = maxRows) {
  const usual = { email: "", amount: "1", received: today, has_extra_cells: false };
  return Array.from({ length: count }, (_, i) => ({ number: i + 2, reference: `R${i}`, name: `Donor ${i}`, ...usual, ...cells(i) }));
}

async function addPledges(...eachOnesTerms) {
  today = await call("appeal/today");
  for (const [i, terms] of eachOnesTerms.entries()) await addPledge(await addSponsor(`Sponsor ${i}`), terms);
}

async function timed(label, work) {
  console.time(label);
  const result = await work();
  console.timeEnd(label);
  return result;
}

async function importRows(label, rows, kind = "gift_import") {
  const args = kind === "gift_import" ? { rows, ticks: [] } : { rows };
  const { fingerprint } = await timed(`previewing ${label}`, () => call(`${kind}/preview`, args));
  return timed(`confirming ${label}`, () => call(`${kind}/confirm`, { ...args, previewed: fingerprint }));
}

const matched = async () => (await call("pledges/list")).map((it) => it.matched);
const countOf = async (list) => (await call(`${list}/list`, { query: {} })).total;

// The first import uses up both of these caps.
const twoPledges = [{ cap: 850, donor_limit: 250 }, { cap: 250, new_donors_only: true }];

await withServer(async () => {
  await addPledges(...twoPledges);
  await assert.rejects(call("gift_import/preview", { rows: rowsOf(() => ({}), maxRows + 1), ticks: [] }), /5,000/);
  assert.equal((await importRows("newcomers", rowsOf(() => ({})))).count, maxRows);
  assert.deepEqual(await matched(), [850, 250]);
  assert.equal((await importRows("the same again", rowsOf(() => ({})))).count, 0);
  const pastDonors = rowsOf((i) => ({ name: `Donor ${i * 2}` }));
  assert.deepEqual(await importRows("past donors", pastDonors, "donor_import"), { listed: 2_500, marked: 2_500 });
});

await withServer(async () => {
  await addPledges({ cap: 1e9, donor_limit: 5e6 }, { cap: 1e9, new_donors_only: true });
  const total = (maxRows * (maxRows + 1)) / 2;
  await importRows("one donor's gifts", rowsOf((i) => ({ name: "Anonymous", amount: `${i + 1}` })));
  assert.deepEqual(await matched(), [5e6, total]);

  const namesakes = rowsOf((i) => ({ reference: `N${i}`, name: "Guest", email: `guest${i}@example.org` }));
  assert.equal((await importRows("namesakes", namesakes)).count, maxRows);

  const longest = rowsOf((i) => {
    const name = `${i}`.padStart(4, "0") + "𠮷".repeat(96);
    const domain = `${"b".repeat(60)}.`.repeat(3);
    return { reference: name, name, email: `${`${i}`.padStart(64, "a")}@${domain}org` };
  });
  assert.equal((await importRows("the longest values", longest)).count, maxRows);
  assert.deepEqual(await importRows("them as past donors", longest, "donor_import"), { listed: 0, marked: maxRows });
});

await withServer(async () => {
  await addPledges(...Array(40).fill({ cap: 1e6, donor_limit: 100, new_donors_only: true }));
  assert.equal((await importRows("with 40 pledges", rowsOf(() => ({})))).unlocked, 40 * maxRows);
});

// Whenever the server is killed, the import is all there or not at all, and sending it again ends it.
await withServer(async (crash) => {
  await addPledges({ cap: 1e6 });
  for (const [round, delay] of [20, 60, 120, 200, 400].entries()) {
    const args = { rows: rowsOf((i) => ({ reference: `${round}-${i}`, name: `Donor ${round}x${i}` })), ticks: [] };
    args.previewed = (await call("gift_import/preview", args)).fingerprint;
    const confirm = () => call("gift_import/confirm", args, { "idempotency-key": `round-${round}` });
    const firstTry = confirm().catch(() => null);
    await sleep(delay);
    await crash();
    const [gifts, before] = [await countOf("gifts"), round * maxRows];
    assert(gifts === before + maxRows || (gifts === before && !(await firstTry)));
    assert.deepEqual([await countOf("donors"), await matched()], [gifts, [gifts]]);
    assert.deepEqual(await confirm(), { first: before + 1, count: maxRows, given: maxRows, unlocked: maxRows });
  }
});
