#!/usr/bin/env node
// Fills the built server as a large team would, and times what its open screens ask for. They ask
// again every 2 seconds, so a query that grows faster than the data soon stalls everyone.
import assert from "node:assert/strict";
import { spawn } from "node:child_process";
import { randomUUID } from "node:crypto";
import { setTimeout as sleep } from "node:timers/promises";

const { PROGRAM, URL: url } = process.env;
const password = "a-password";
const limitMs = 200;

const settings = { ADMIN_EMAIL: "admin@example.com", ADMIN_PASSWORD: password, SMTP: "log", TZ: "UTC" };
const server = spawn(PROGRAM, { env: { ...process.env, ...settings }, timeout: 300_000 });
let log = "";
for (const stream of [server.stdout, server.stderr]) stream.on("data", text => (log += text));

async function waitFor(find) {
  for (let tries = 0; tries < 3000; tries++) {
    const found = await find();
    if (found) return found;
    await sleep(10);
  }
  throw new Error(`the server didn't get there:\n${log.slice(-2000)}`);
}

async function call(person, path, args = {}) {
  const reply = await fetch(`${url}/_calls/${path}`, {
    method: "POST",
    headers: {
      "content-type": "application/json",
      "idempotency-key": randomUUID(),
      cookie: person.cookie ?? "",
    },
    body: JSON.stringify(args),
  });
  const body = await reply.text();
  assert(reply.ok, `${path}: ${reply.status} ${body}`);
  person.cookie = reply.headers.get("set-cookie")?.split(";")[0] ?? person.cookie;
  return JSON.parse(body || "null");
}

async function signedIn(name) {
  const person = {};
  await call(person, "account/sign_in", { email: `${name}@example.com`, password });
  person.id = (await call(person, "account/me")).id;
  return person;
}

async function invited(admin, name) {
  log = "";
  await call(admin, "people/invite", { name, email: `${name}@example.com`, role: "staff" });
  const [, code] = await waitFor(() => log.match(/reset#([\w.~-]+)[^\w.~-]/));
  await call({}, "reset/set_password", { code, password });
  return signedIn(name);
}

function plan(daysAhead, standIn) {
  const day = new Date(Date.now() + daysAhead * 86_400_000).toISOString().slice(0, 10);
  return { first_day: day, last_day: day, stand_in_id: standIn.id, briefing: "" };
}

// The best of several tries, so that a busy machine doesn't count.
async function time(person, path, args) {
  let best = Infinity;
  for (let tries = 0; tries < 10 && best > limitMs; tries++) {
    const began = performance.now();
    await call(person, path, args);
    best = Math.min(best, performance.now() - began);
  }
  console.log(`${path}: ${Math.round(best)} ms`);
  if (best > limitMs) process.exitCode = 1;
}

try {
  await waitFor(() => fetch(`${url}/healthz`).catch(() => null));
  const admin = await signedIn("admin");
  const team = [];
  for (let i = 0; i < 50; i++) team.push(await invited(admin, `staff${i}`));

  // Everyone enters a day off each week, for two years.
  await Promise.all(team.map(async (person, i) => {
    for (let week = 0; week < 104; week++) {
      const dayOff = plan(2 + (i % 5) + 7 * week, team[(i + 1) % team.length]);
      await call(person, "absences/add", { person_id: person.id, plan: dayOff });
    }
  }));

  // Ann has also been away 200 times without going through the accounts. Since then she has settled
  // 2,400 conversations, and has 48 open.
  const [ann, bo] = team;
  for (let i = 0; i < 200; i++) {
    const id = await call(ann, "absences/add", { person_id: ann.id, plan: plan(0, bo) });
    await call(ann, "absences/end_now", { id });
  }

  let id;
  const request = { owner_id: ann.id, kind: "work", subject: "Help", text: "It broke. ".repeat(30) };
  await Promise.all(team.slice(2).map(async person => {
    for (let i = 0; i < 50; i++) {
      const seen = { id: await call(person, "threads/start", request), entry_count: 1 };
      await call(ann, "threads/settle", { seen, text: "Fixed." });
    }
    id = await call(person, "threads/start", request);
  }));

  await time(ann, "handback/status");
  const absenceId = await call(ann, "absences/add", { person_id: ann.id, plan: plan(0, bo) });
  await time(ann, "handback/account", { id: absenceId });
  await time(ann, "absences/schedule", { person_id: ann.id });
  const halfYear = { ...plan(1, ann), last_day: plan(180, ann).last_day };
  await time(bo, "absences/preview", { person_id: bo.id, plan: halfYear });
  await time(bo, "inbox/open");
  await time(ann, "inbox/settled", { count: 30 });
  await time(ann, "inbox/search", { words: "printer", count: 30 });
  await time(bo, "threads/show", { id });
  await time(bo, "team/directory");
  await time(bo, "team/today");
  await time(bo, "team/weeks", { page: 0 });
  await time(bo, "team/upcoming");
  await time(admin, "people/list");
  await time(bo, "threads/mark_read", { shown: { id, entry_count: 1 } });

  // While Cy is away, 400 of his conversations are handed on, and one goes to and fro 200 times.
  const [cy, di] = team.slice(2);
  const cysAbsenceId = await call(cy, "absences/add", { person_id: cy.id, plan: plan(0, bo) });
  const handOver = (person, id, entry_count, to) =>
    call(person, "threads/hand_over", { seen: { id, entry_count }, to_id: to.id, note: "Yours." });
  await Promise.all(team.slice(4, 44).map(async person => {
    for (let i = 0; i < 10; i++) {
      await handOver(bo, await call(person, "threads/start", { ...request, owner_id: cy.id }), 1, di);
    }
  }));

  id = await call(admin, "threads/start", { ...request, owner_id: cy.id });
  for (let count = 1; count < 200; count += 2) {
    await handOver(cy, id, count, di);
    await handOver(di, id, count + 1, cy);
  }

  await call(cy, "absences/end_now", { id: cysAbsenceId });
  await time(cy, "handback/status");
  await time(cy, "handback/account", { id: cysAbsenceId });
  await time(cy, "threads/show", { id });
  await time(di, "inbox/open");

  // Ten of Ed's requests are each chased 500 times, and a wait goes back to before all of that.
  const ed = team[4];
  await Promise.all(team.slice(5, 15).map(async person => {
    const id = await call(person, "threads/start", { ...request, owner_id: ed.id });
    for (let i = 0; i < 500; i++) await call(person, "threads/reply", { id, text: request.text });
  }));

  await time(ed, "inbox/open");
  await time(bo, "team/today");

  // Once Ann has left, her lists have to pass over all of that work.
  await call(admin, "people/set_role", { id: ann.id, role: "colleague" });
  await time(ann, "inbox/open");
  await time(ann, "inbox/settled", { count: 30 });
  await time(ann, "inbox/search", { words: "printer", count: 30 });
} finally {
  server.kill();
}
