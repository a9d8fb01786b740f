// The folder earlier_data/ was saved by a build of a78813f. Acme has a pledge with a limit of $250.
// Gift 1 is $100 from Bo Chen in the year 27, and gift 2 is $250 from Cy Diaz, which Acme matched.
import assert from "node:assert/strict";
import { fileURLToPath } from "node:url";
import { call, withServer } from "./server.mjs";

async function summaryOf(number) {
  const { donor, amount, received, unlocked, is_void } = (await call("gifts/one", { number })).gift;
  return `${donor} ${amount} on ${received}, matched ${unlocked}${is_void ? ", void" : ""}`;
}

await withServer(async (crash) => {
  const earlyGift = "Bo Chen 100 on 0027-02-26, matched 0";
  assert.equal(await summaryOf(1), earlyGift);
  assert.equal(await summaryOf(2), "Cy Diaz 250 on 2020-02-26, matched 250");

  await call("gifts/void", { number: 1, reason: "The year is wrong" });
  assert.equal(await summaryOf(1), `${earlyGift}, void`);
  await call("gifts/restore", { number: 1, void_count: 1, separate_from: [], reason: "A slip" });
  await crash();
  assert.equal(await summaryOf(1), earlyGift);
}, fileURLToPath(new URL("earlier_data", import.meta.url)));
