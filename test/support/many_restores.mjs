// A gift that 40 pledges match is voided and restored again and again. After a crash, its list has
// to be whole and in order, and each pledge has to have matched it just once.
import assert from "node:assert/strict";
import { addPledge, addSponsor } from "./pledges.mjs";
import { call, withServer } from "./server.mjs";

const pledgeCount = 40;
const restoreCount = 2_000;

const reasonFor = (place) => `${place}`.padStart(6, "0") + "🎁".repeat(294);

async function recordGift() {
  const day = await call("appeal/today");
  const sponsorId = await addSponsor("Acme");
  const terms = { starts: day, ends: day, cap: 50, new_donors_only: true };
  for (let count = 0; count < pledgeCount; count++) await addPledge(sponsorId, terms);
  const proposal = { giver: { unlisted: { name: "Bo Chen", email: "", gave_before: false } }, amount: 50, day };
  const { shares } = (await call("desk/preview", { proposal })).quote;
  return (await call("desk/record", { proposal, quoted: shares, note: "" })).recorded;
}

await withServer(async (crash) => {
  const number = await recordGift();
  console.time("voiding and restoring");
  for (let done = 0; done < restoreCount; done++) {
    await call("gifts/void", { number, reason: reasonFor(2 * done) });
    await call("gifts/restore", { number, void_count: done + 1, separate_from: [], reason: reasonFor(2 * done + 1) });
  }
  console.timeEnd("voiding and restoring");

  await crash();
  console.time("reading the list");
  const { history } = await call("gifts/one", { number });
  console.timeEnd("reading the list");
  assert.equal(history.length, 2 * restoreCount);
  history.forEach((event, place) => assert.equal(event[place % 2 ? "restored" : "voided"].note, reasonFor(place)));
  assert.deepEqual((await call("pledges/list")).map((it) => it.matched), Array(pledgeCount).fill(50));
});
