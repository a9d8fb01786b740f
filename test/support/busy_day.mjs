// Eight desks race for one pledge's cap. It has to go to the earliest gifts, and not a cent further.
// Then they race for one donor's limit.
import assert from "node:assert/strict";
import { addPledge, addSponsor } from "./pledges.mjs";
import { call, withServer } from "./server.mjs";

const giftCount = 10_000;
const giftDollars = 7;
const cap = 50_000;
const donorLimit = 1_000;

const unlisted = (name) => ({ unlisted: { name, email: "", gave_before: false } });
const atEachDesk = (work) => Array.from({ length: 8 }, work);

// Returns the gift's number, and what it was quoted. If it repeats others, it's confirmed as separate.
async function give(giver, day, separate_from = []) {
  const proposal = { giver, amount: giftDollars, day };
  const { shares, unlocked } = (await call("desk/preview", { proposal })).quote;
  try {
    const { recorded, repeats } = await call("desk/record", { proposal, quoted: shares, note: "", separate_from });
    if (repeats) return give(giver, day, repeats.map((it) => it.number));
    return { number: recorded, unlocked, separate_from };
  } catch (error) {
    if (!error.message.includes("The match has changed")) throw error;
    return give(giver, day, separate_from);
  }
}

// Every desk adds the same new donor at once, and then they all split that donor's giving.
async function raceForOneDonor(sponsorId, day) {
  const id = await addPledge(sponsorId, { starts: day, ends: day, cap, donor_limit: donorLimit, new_donors_only: true });
  const proposal = { giver: unlisted("Zed Quill"), amount: giftDollars, day };
  const { shares } = (await call("desk/preview", { proposal })).quote;
  const tries = await Promise.allSettled(atEachDesk(() => call("desk/record", { proposal, quoted: shares, note: "" })));
  assert.equal(tries.filter((it) => it.status === "fulfilled").length, 1);
  for (const { reason } of tries) if (reason) assert.match(reason.message, /already on the list/);

  const [donor, ...others] = await call("donors/suggest", { typed: "zed quill" });
  assert.deepEqual(others, []);
  const first = tries.find((it) => it.status === "fulfilled").value.recorded;
  let quoted = giftDollars;
  await Promise.all(atEachDesk(async () => {
    for (let count = 0; count < 25; count++) {
      const { number, unlocked, separate_from } = await give({ listed: donor.id }, day);
      assert.equal(separate_from.length, number - first, "it was confirmed against every earlier one");
      quoted += unlocked;
    }
  }));
  assert.equal(quoted, donorLimit);
  assert.equal((await call("pledges/one", { id })).matched, donorLimit);
}

async function runAppeal() {
  const day = await call("appeal/today");
  const sponsorId = await addSponsor("Acme");
  const id = await addPledge(sponsorId, { starts: day, ends: day, cap });
  let started = 0;
  const desk = async () => {
    while (started < giftCount) {
      const { number, unlocked } = await give(unlisted(`Donor ${started++}`), day);
      const left = Math.max(0, cap - (number - 1) * giftDollars);
      assert.equal(unlocked, Math.min(giftDollars, left));
    }
  };
  await Promise.all(atEachDesk(desk));

  assert.equal((await call("pledges/one", { id })).matched, cap);
  const rows = (await call("gifts/as_csv")).replaceAll('"', "").trim().split("\n").slice(1);
  assert.equal(rows.length, giftCount);
  assert.equal(rows.reduce((sum, row) => sum + Number(row.split(",")[4]), 0), cap);
  console.time("finding a donor");
  assert.equal((await call("donors/suggest", { typed: "donor 42" }))[0].details.name, "Donor 42");
  console.timeEnd("finding a donor");
  await raceForOneDonor(sponsorId, day);
}

await withServer(runAppeal);
