// Gives a script its sponsors and their pledges.
import { call } from "./server.mjs";

// Returns their account's id.
export async function addSponsor(name) {
  const email = `${name.toLowerCase().replaceAll(" ", "")}@example.com`;
  await call("people/invite", { name, email, role: "sponsor" });
  return (await call("pledges/sponsors")).find((it) => it.email === email).id;
}

// Returns its id. It covers today and all donors, unless `terms` says otherwise.
export async function addPledge(sponsor_id, terms) {
  const usual = { title: "Match", starts: "2020-01-01", ends: "2099-01-01", new_donors_only: false };
  return call("pledges/add", { terms: { sponsor_id, ...usual, ...terms } });
}
