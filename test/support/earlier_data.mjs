// The folder earlier_data/ was saved by a build of a78813f. Acme has a pledge with a limit of $250.
// Gift 1 is $100 from Bo Chen in the year 27, and gift 2 is $250 from Cy Diaz, which Acme matched.
// Cy is listed at +15551230001@tmomail.net.
import assert from "node:assert/strict";
import { fileURLToPath } from "node:url";
import { call, withServer } from "./server.mjs";

async function summaryOf(number) {
  const { donor, amount, received, unlocked, is_void } = (await call("gifts/one", { number })).gift;
  return `${donor} ${amount} on ${received}, matched ${unlocked}${is_void ? ", void" : ""}`;
}

await withServer(async (crash) => {
  const earlyGift = "Bo Chen 100 on 0027-02-26, matched 0";
  assert.equal(await summaryOf(1), earlyGift);
  assert.equal(await summaryOf(2), "Cy Diaz 250 on 2020-02-26, matched 250");

  await call("gifts/void", { number: 1, reason: "The year is wrong" });
  assert.equal(await summaryOf(1), `${earlyGift}, void`);
  await call("gifts/restore", { number: 1, void_count: 1, separate_from: [], reason: "A slip" });

  const given = { amount: "200", received: "2/27/2020" };
  const rows = [
    { number: 2, reference: "P2", name: "Di Fox", email: "+15559870002@tmomail.net", ...given },
    { number: 3, reference: "P3", name: "C. Diaz", email: "+15551230001@tmomail.net", ...given },
  ];
  const { fingerprint } = await call("gift_import/preview", { rows, ticks: [] });
  await call("gift_import/confirm", { rows, ticks: [], previewed: fingerprint });

  await crash();
  assert.equal(await summaryOf(1), earlyGift);
  assert.equal(await summaryOf(3), "Di Fox 200 on 2020-02-27, matched 200");
  assert.equal(await summaryOf(4), "Cy Diaz 200 on 2020-02-27, matched 0");
}, fileURLToPath(new URL("earlier_data", import.meta.url)));
