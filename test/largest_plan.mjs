#!/usr/bin/env node
// Has the built server plan over 400 of the largest postings, of 24 kinds, and fails if that takes
// two seconds. Then it applies for as many steps as the limit allows, all at once, and has
// each of them accepted, canceled and restored.
import assert from "node:assert/strict";
import { spawn } from "node:child_process";
import { setTimeout as sleep } from "node:timers/promises";

const { PROGRAM, URL: site } = process.env;
const password = "a-long-password";
const server = spawn(PROGRAM, [], {
  env: {
    ...process.env,
    DATA: "data",
    ADMIN_EMAIL: "admin@example.com",
    ADMIN_PASSWORD: password,
    SMTP: "log",
  },
  timeout: 300_000,
});

let log = "";
for (const stream of [server.stdout, server.stderr]) stream.on("data", (text) => (log += text));

async function waitFor(what, find) {
  for (let tries = 0; tries < 600; tries++) {
    const found = await find();
    if (found) return found;
    await sleep(100);
  }

  assert.fail(`Gave up waiting for ${what}.\n${log.slice(-2000)}`);
}

async function post(cookie, route, args) {
  const reply = await fetch(`${site}/_calls/${route}`, {
    method: "POST",
    headers: { "content-type": "application/json", origin: site, cookie },
    body: JSON.stringify(args),
  });

  if (!reply.ok) assert.fail(`${route}: ${reply.status} ${(await reply.text()).slice(0, 500)}`);
  return reply;
}

// Returns a function that calls a route as them.
async function signedIn(name) {
  const reply = await post("", "account/sign_in", { email: `${name}@example.com`, password });
  const cookie = reply.headers.getSetCookie().map((line) => line.split(";")[0]).join("; ");
  return async (route, args = {}) => (await post(cookie, route, args)).json();
}

async function invited(admin, name, position) {
  const since = log.length;
  await admin("people/invite", { name, email: `${name}@example.com`, position });
  const [, code] = await waitFor("an invitation", () => log.slice(since).match(/reset#(\w+)"/));
  await post("", "reset/set_password", { code, password });
  return signedIn(name);
}

async function timed(what, work) {
  const start = performance.now();
  const result = await work();
  const taken = Math.round(performance.now() - start);
  console.log(`${what}: ${taken} ms`);
  return [result, taken];
}

// JSON takes six bytes for this character, which is the most that any takes.
const longest = (length) => "\u0001".repeat(length);
const range = (size) => [...Array(size).keys()];

async function addProgram(admin, name) {
  const kinds = range(24).map((i) => ({ id: i + 1, name: `Kind ${i}`, required: 20_000 }));
  return admin("programs/add", { outline: { name, kinds } });
}

// `shape` gives a posting's first week, counting from this one, its length and a kind's hours.
async function postAll(admin, name, program_id, shape) {
  for (const half of [0, 1]) {
    const boss = await invited(admin, `${name}-boss-${half}`, { role: "employer" });
    for (const i of range(200)) {
      const { first, length, hours } = shape(half * 200 + i);
      const details = {
        description: {
          title: longest(100),
          company: longest(100),
          location: longest(100),
          about: longest(2000),
        },
        starts: new Date(Date.now() + first * 7 * 86_400_000).toISOString().slice(0, 10),
        length,
        weekly: range(24).map((kind) => ({ kind_id: kind + 1, hours: hours(kind) })),
      };

      await boss("placements/post", { program_id, details });
    }
  }
}

// With a shortest stay of one week, every posting is compared in every week.
async function planOver(admin, name, shape) {
  const program_id = await addProgram(admin, name);
  await postAll(admin, name, program_id, shape);
  const apprentice = await invited(admin, name, { role: "apprentice", program_id });
  await apprentice("plans/set_shortest_stay", { change: { was: 8, now: 1 } });
  const [plan, taken] = await timed(`The ${name} plan`, () => apprentice("plans/of"));
  assert.equal(plan.included.length, 400);
  assert.ok(taken < 2000, "A plan has to open within two seconds.");
  return [apprentice, plan];
}

// Calls a route on each application in one of `who`'s lists.
async function decideAll(who, list, listArgs, route, args = {}) {
  const { cards } = await who(list, listArgs);
  await timed(`${cards.length} calls of ${route}`, async () => {
    for (const card of cards) await who(route, { seen: card.agreement, ...args });
  });
}

try {
  await waitFor("the server", () => fetch(`${site}/healthz`).then((it) => it.ok, () => false));
  const admin = await signedIn("admin");

  // The most comparisons: each posting runs for four years, and no kind is ever complete.
  await planOver(admin, "long", (i) => ({
    first: 1 + (i % 103),
    length: 208,
    hours: (kind) => (kind === i % 24 ? 2 + (i % 13) : 2),
  }));

  // The most steps: postings end in one week after another, and the sooner wins each tie.
  const [apprentice, plan] = await planOver(admin, "broken", (i) => ({
    first: Math.max(2, (i % 310) - 205),
    length: Math.min(208, (i % 310) + 1),
    hours: () => 2,
  }));

  assert.equal(plan.proposals.length, 310);
  const seen = plan.proposals.slice(0, 200).map(({ step, offer }) => ({
    placement_id: step.job_id,
    offer,
    wanted: step.terms.weeks,
  }));

  const args = { seen, note: longest(2000) };
  await timed("Applying for 200 steps", () => apprentice("applications/apply_together", args));
  const [after] = await timed("The plan after that", () => apprentice("plans/of"));
  assert.equal(after.proposals.filter((it) => it.applied).length, 200);

  const boss = await signedIn("broken-boss-0");
  await decideAll(boss, "inbox/received", {}, "applications/accept", { reply: longest(2000) });
  const accepted = await apprentice("inbox/sent");
  await decideAll(apprentice, "inbox/sent", {}, "endings/cancel");
  const { apprentice_id } = accepted.cards[0];
  await decideAll(admin, "inbox/sent", { apprentice_id }, "restoring/restore");
  assert.deepEqual((await apprentice("inbox/sent")).cards, accepted.cards);
} finally {
  server.kill();
}
