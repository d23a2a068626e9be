#!/usr/bin/env nodejs
// Uses the built server's pages as people would, with their script running in browser.js. The steps
// go in order, and each builds on those before it.
"use strict";
const assert = require("node:assert/strict");
const { spawn } = require("node:child_process");
const { once } = require("node:events");
const { STATUS_CODES } = require("node:http");
const { Tab, sleep } = require("./browser.js");

const chief = { email: "chief@example.com", password: "a long password" };
const [chiefJar, annJar] = [{}, {}];
const [editor, reporter, watcher] = [chiefJar, annJar, annJar].map(jar => new Tab(process.env.URL, jar));
let server, log = "";

async function until(what, isTrue) {
  for (let tries = 0; tries < 3000; tries++) {
    if (isTrue()) return;
    await sleep(10);
  }

  assert.fail(`gave up waiting until ${what}`);
}

async function start() {
  const env = { ...process.env, DATA: "pages_data", SMTP: "log", MAIL_FROM: "board@example.com",
                CHIEF_EMAIL: chief.email, CHIEF_PASSWORD: chief.password };
  log = "";
  server = spawn(process.env.PROGRAM, { env });
  for (const output of [server.stdout, server.stderr]) output.on("data", text => { log += text; });
  await until("the server is ready", () => /^ready/m.test(log));
}

const api = async path => (await editor.fetch(`/api${path}`)).json();
const shows = (tab, text) => until(`a tab shows "${text}"`, () => tab.text.includes(text));
const isWarning = tab => !tab.document.getElementById("offline").hidden;
const isLive = tab => until("a tab is live", () => tab.openStreams.length === 1 && !isWarning(tab));
const usualNetwork = (_path, send) => send();

async function enter(subject, more = {}) {
  await editor.open("/");
  const values = { agency_id: "City Clerk (America/New_York)", subject, ...more };
  assert.equal(await editor.submit("Enter", values), "");
  return (await api("/requests")).requests.find(request => request.subject === subject);
}

// The reply to an extension is lost, and a proxy refuses the next try. The third try gets through.
async function extendDespite(status) {
  const entries = async () => (await api(reporter.pathname)).history.length;
  const before = await entries();
  const onExtend = handle => (path, send) => path.endsWith("/extend") ? handle(send) : send();
  reporter.network = onExtend(async send => { await send(); throw new TypeError("the connection broke"); });
  assert.match(await reporter.submit("Record an extension", { days: "1" }), /safe to try again/);
  reporter.network = onExtend(async () => new Response("Refused", { status }));
  assert.match(await reporter.submit("Record an extension"), /safe to try again/);

  reporter.network = usualNetwork;
  assert.equal(await reporter.submit("Record an extension"), "");
  assert.equal(await entries(), before + 1, `it was recorded twice after a ${status}`);
}

const broken = () => { throw new TypeError("the connection broke"); };
const losesCall = (path, send) => path === "/api/changes" || !path.startsWith("/api") ? send() : broken();
const losesReply = async (path, send) => { const response = await send(); return losesCall(path, () => response); };
const earlierWasSaved = /earlier try was saved.*change.*wasn't.*Reload/;
const mayor = "Mayor (America/New_York)";

async function submitOver(network, tab, button, values) {
  tab.network = network;
  const message = await tab.submit(button, values);
  tab.network = usualNetwork;
  return message;
}

// Each of these opens a page with a form that records something. It returns the form's button, its
// values with a mark in them, and a way to list the marks that have been recorded.
async function recordingForms() {
  const listed = (path, field) => async () => (await api(`/${path}`))[path].map(it => it[field]);
  const onPage = (path, button, values, recorded) => async () => {
    await editor.open(path);
    return { button, values, recorded };
  };

  const agency = { time_zone: "UTC", closes_at: "17:00", days_to_answer: "5" };
  const forms = [
    onPage("/", "Enter", subject => ({ agency_id: mayor, subject }), listed("requests", "subject")),
    onPage("/agencies", "Add", name => ({ ...agency, name }), listed("agencies", "name")),
    onPage("/people", "Invite", email => ({ email }), listed("people", "email")),
  ];

  // This finds every form on a request's page, even one that's added later.
  const openRequest = async () => editor.open(`/requests/${(await enter(crypto.randomUUID())).id}`);
  const isOnRequest = it => it.attributes.action?.startsWith("/api/requests/");
  for (const form of (await openRequest()).document.all(isOnRequest)) {
    const required = Object.entries({ days: "1", delivered_at: "2027-01-04T10:00" })
      .filter(([name]) => form.elements.some(it => it.name === name));
    forms.push(async () => {
      const { pathname } = await openRequest();
      return {
        button: form.querySelector("button").textContent,
        values: note => ({ ...Object.fromEntries(required), note }),
        recorded: async () => (await api(pathname)).history.map(entry => entry.note),
      };
    });
  }

  return forms;
}

// Presses a form's button until it gets an answer, and checks that just the first try to reach the
// server is recorded. If the tries are days apart, the server has forgotten their idempotency keys.
async function tryDespite(openForm, mishaps, isChanged, isDaysApart) {
  const { button, values, recorded } = await openForm();
  const [run, held] = [crypto.randomUUID(), []];
  const mark = n => `try${isChanged ? n : ""}.${run}@example.com`;
  const what = `${button}: ${mishaps}, ${JSON.stringify({ isChanged, isDaysApart })}`;
  const networks = {
    "lost call": losesCall,
    "lost reply": losesReply,
    "late call": (_path, send) => { held.push(send); broken(); },
    "refusal": () => Response.json({ message: "Check it." }, { status: 409 }),
    "none": usualNetwork,
  };

  const press = (mishap, n) => submitOver((path, send) => {
    if (!path.startsWith("/api") || path === "/api/changes") return send();
    return networks[mishap](path, () => send(isDaysApart ? { "idempotency-key": crypto.randomUUID() } : {}));
  }, editor, button, values(mark(n)));

  for (const [n, mishap] of mishaps.entries()) assert.notEqual(await press(mishap, n), "", what);
  const wasSaved = mishaps.includes("lost reply");
  const answers = wasSaved && (isChanged || isDaysApart) ? [earlierWasSaved, earlierWasSaved] : [/^$/];
  for (const answer of answers) assert.match(await press("none", mishaps.length), answer, what);

  for (const send of held) await send();
  const first = wasSaved ? mishaps.indexOf("lost reply") : mishaps.length;
  assert.deepEqual((await recorded()).filter(it => it.includes(run)), [mark(first)], what);
}

const personNamed = async name => (await api("/people")).people.find(it => it.email === `${name}@example.com`);

async function accessOf(name) {
  const { role, has_access } = await personNamed(name);
  return { role, has_access };
}

// Invites someone, who chooses a password. Returns a tab in which they're signed in.
async function hire(name, role) {
  const [email, password, tab] = [`${name}@example.com`, `${name}'s password`, new Tab(process.env.URL, {})];
  const link = new RegExp(`${email}[^]*?(/password#[\\w.~-]+)[^\\w.~-]`);
  await (await editor.open("/people")).submit("Invite", { email, role });
  await until("the link is mailed", () => link.test(log));
  await (await tab.open(log.match(link)[1])).submit("Save", { password });
  assert.equal(await tab.submit("Sign in", { email, password }), "");
  return tab;
}

// Saves someone's row of the People page that's open in this tab.
async function savePerson(tab, name, values) {
  const row = tab.document.all(it => it.tag === "tr" && it.textContent.trim().startsWith(`${name}@`))[0];
  return tab.submit("Save", values, row.querySelector("form"));
}

const steps = {
  async "a wrong password is reported, and the right one leads to the page"() {
    await editor.open("/agencies");
    assert.match(await submitOver(losesReply, editor, "Sign in", { ...chief, password: "a wrong one" }), /try again/);
    assert.match(await editor.submit("Sign in", { password: "a wrong password" }), /don't match/);
    assert.match(await submitOver(losesReply, editor, "Sign in", chief), /try again/);
    assert.equal(await editor.submit("Sign in", chief), "");
    assert.ok(editor.text.includes("Add an agency"));
  },

  async "an agency is added with its holidays"() {
    const agency = { name: "City Clerk", time_zone: "America/New_York", closes_at: "17:00", days_to_answer: "5" };
    assert.equal(await editor.submit("Add", { ...agency, holidays: "2026-11-26\n" }), "");
    assert.equal(await editor.submit("Add", agency), "Another agency has that name. Choose a different one.");
    const [saved] = (await api("/agencies")).agencies;
    assert.deepEqual([saved.days_to_answer, saved.holidays], [5, ["2026-11-26"]]);
  },

  async "an invited reporter chooses a password by the mailed link"() {
    await editor.open("/people");
    assert.equal(await editor.submit("Invite", { email: "ann@example.com" }), "");
    const link = /\/password#[\w.~-]+(?=[^\w.~-])/;
    await until("the link is mailed", () => link.test(log));
    await reporter.open(log.match(link)[0]);
    assert.equal(await reporter.submit("Save", { password: "ann's password" }), "");
    assert.equal(reporter.pathname, "/");
    assert.match(await reporter.submit("Mail me a link", { email: "nobody@example.com" }), /on its way/);
    await reporter.submit("Sign in", { email: "ann@example.com", password: "ann's password" });
    assert.ok(reporter.text.includes("No requests are pending"));
  },

  async "a watcher sees a new request, and keeps what they were typing"() {
    await isLive(await watcher.open("/"));
    watcher.document.querySelector("input[name=subject]").value = "Half a thought";
    const request = await enter("Contracts", { method: "fax", delivered_at: "2026-11-23T10:00" });
    assert.deepEqual([request.method, request.deadline], ["fax", "2026-12-01"]);
    await shows(watcher, "Tue 1 Dec 2026");
    assert.equal(watcher.document.querySelector("input[name=subject]").value, "Half a thought");
    await reporter.open(`/requests/${request.id}`);
  },

  async "an edit that gives days is saved once its box is ticked"() {
    await editor.open(`/agencies/${(await api("/agencies")).agencies[0].id}`);
    assert.match(await editor.submit("Save", { holidays: "2026-11-26\n2026-11-27" }), /more days/);
    assert.equal(await editor.submit("Save", { record_extensions: true }), "");
    assert.equal(editor.pathname, "/agencies");
    await shows(watcher, "Wed 2 Dec 2026");
    await shows(reporter, "Extended by a correction");
  },

  async "a changed closing time reaches pending requests once its box is ticked"() {
    const path = `/agencies/${(await api("/agencies")).agencies[0].id}`;
    await editor.open(path);
    assert.equal(await editor.submit("Save", { closes_at: "05:00", correct_pending: true, record_extensions: true }), "");
    await shows(watcher, "Thu 3 Dec 2026");

    await editor.open(path);
    assert.equal(editor.document.querySelector("input[name=correct_pending]").checked, false);
    assert.equal(await editor.submit("Save", { closes_at: "17:00", correct_pending: true }), "");
    await shows(reporter, "The deadline moved from Thu 3 Dec 2026 to Wed 2 Dec 2026.");
  },

  async "an extension whose reply was lost isn't recorded twice"() {
    for (const lose of [() => { throw new TypeError("the connection broke"); },
                        () => new Response("Bad Gateway", { status: 502 })]) {
      reporter.network = async (path, send) => {
        const response = await send();
        return path.endsWith("/extend") ? lose() : response;
      };
      assert.match(await reporter.submit("Record an extension", { days: "2" }), /safe to try again/);
    }

    reporter.network = usualNetwork;
    assert.equal(await reporter.submit("Record an extension"), "");
    assert.equal((await api(reporter.pathname)).request.deadline, "2026-12-04");
  },

  async "nor is it after a try in between has been refused"() {
    const statuses = Object.keys(STATUS_CODES).map(Number).filter(it => it >= 400);
    for (const status of statuses) await extendDespite(status);
  },

  async "a follow-up moves a watcher's row to another section"() {
    const late = await enter("Invoices", { delivered_at: "2025-11-24T10:00" });
    await shows(watcher, "Chase on: Tue 2 Dec 2025");
    await editor.open(`/requests/${late.id}`);
    assert.match(await editor.submit("Record a follow-up", { promised_on: "2025-12-25" }), /^The promised date must be/);
    assert.equal(await editor.submit("Record a follow-up", { promised_on: "", note: "Rang the clerk" }), "");
    assert.ok(editor.text.includes("Rang the clerk"));
    await until("it's waiting", () => watcher.document.getElementById("waiting").textContent.includes("Invoices"));
    assert.equal(await editor.submit("Withdraw the request"), "");
  },

  async "a corrected delivery time changes a watcher's board"() {
    const { id } = await enter("Receipts");
    await shows(watcher, "Receipts");
    await editor.open(`/requests/${id}`);
    const correct = values => editor.submit("Correct the delivery time", values);
    assert.equal(await correct({ delivered_at: "2025-10-07T10:00", note: "Entered late" }), "");
    assert.match(editor.text, /corrected from .* to Tue 7 Oct 2025 at 10:00\.Entered late/);
    await shows(watcher, "Tue 14 Oct 2025");
    assert.ok(watcher.document.getElementById("to_chase").textContent.includes("Receipts"));
    assert.match(await correct({ delivered_at: "2025-10-08T10:00" }), /more days/);
    assert.equal(await editor.submit("Withdraw the request"), "");
  },

  async "Mine stays on through live refreshes, and as a request is entered"() {
    const mine = await new Tab(process.env.URL, annJar).open("/");
    await isLive(await mine.open(mine.document.all(it => it.tag === "a" && it.textContent === "Mine")[0].attributes.href));
    assert.ok(mine.text.includes("None of your requests are pending"));
    assert.equal(await mine.submit("Enter", { agency_id: "City Clerk (America/New_York)", subject: "Payroll" }), "");
    await isLive(mine);

    const { id } = (await api("/requests")).requests.find(request => request.subject === "Payroll");
    await editor.open(`/requests/${id}`);
    assert.equal(await editor.submit("Record an acknowledgment"), "");
    await shows(mine, "Payrollacknowledged");
    assert.ok(watcher.text.includes("Contracts") && !mine.text.includes("Contracts"));
    assert.equal(await editor.submit("Withdraw the request"), "");
    mine.close();
  },

  async "an answer takes a request off a watcher's board"() {
    assert.equal(await reporter.submit("Record an acknowledgment", { note: "Number 17" }), "");
    await shows(watcher, "acknowledged");
    assert.equal(await reporter.submit("Record the answer"), "");
    await shows(watcher, "No requests are pending");
    reporter.close();
  },

  async "a change that comes during a slow refresh isn't missed or overwritten"() {
    let release, isHeld = false;
    const held = new Promise(resolve => { release = resolve; });
    watcher.network = async (_path, send) => {
      const response = await send();
      const text = await response.text();
      if (text.includes("Emails") && !isHeld) { isHeld = true; await held; }
      return new Response(text, response);
    };

    await enter("Emails");
    await until("a refresh is held up", () => isHeld);
    let hasHeard = false;
    watcher.openStreams[0].addEventListener("changed", () => { hasHeard = true; });
    await enter("Budgets");
    await until("the next change is heard of", () => hasHeard);
    await sleep(200);
    release();
    await sleep(200);
    await shows(watcher, "Budgets");
    watcher.network = usualNetwork;
  },

  async "a watcher is warned while the server is down, and is live again afterward"() {
    editor.close();
    server.kill("SIGKILL");
    await once(server, "exit");
    await until("there's a warning", () => isWarning(watcher));
    await start();
    await isLive(watcher);
    await enter("Permits");
    await shows(watcher, "Permits");
  },

  async "a watcher catches up after a proxy has refused its stream and its refreshes"() {
    watcher.network = async () => new Response("Bad Gateway", { status: 502 });
    watcher.openStreams[0].connection.abort();
    await until("the stream is opened again", () => watcher.streams.length >= 3);
    await enter("Audits");
    assert.ok(isWarning(watcher) && !watcher.text.includes("Audits"));

    watcher.network = usualNetwork;
    await shows(watcher, "Audits");
    await isLive(watcher);
  },

  async "a refresh that fails is tried again, with no new change"() {
    watcher.network = async () => { throw new TypeError("the connection broke"); };
    await enter("Leases");
    await until("there's a warning", () => isWarning(watcher));
    watcher.network = usualNetwork;
    await shows(watcher, "Leases");
    await isLive(watcher);
  },

  async "a hidden tab gives up its stream, and catches up when it's shown"() {
    watcher.document.hidden = true;
    await watcher.document.emit("visibilitychange");
    await enter("Minutes");
    assert.equal(watcher.openStreams.length, 0);

    watcher.document.hidden = false;
    await watcher.document.emit("visibilitychange");
    await shows(watcher, "Minutes");
  },

  async "an old People page doesn't let a leaver back in"() {
    const [eve, cy] = [await hire("eve", "editor"), await hire("cy", "reporter"), await hire("bob", "reporter")];
    await eve.open("/people");
    assert.equal(await savePerson(await editor.open("/people"), "cy", { has_access: false }), "");

    let refusal;
    eve.network = async (_path, send) => { const response = await send(); refusal = response.clone(); return response; };
    assert.match(await savePerson(eve, "cy", { role: "editor" }), /Reload/);
    assert.deepEqual([refusal.status, (await refusal.json()).error], [409, "stale"]);
    eve.network = usualNetwork;
    assert.deepEqual(await accessOf("cy"), { role: "reporter", has_access: false });
    const signIn = async () => (await cy.open("/")).submit("Sign in", { email: "cy@example.com", password: "cy's password" });
    assert.match(await signIn(), /no longer have access/);

    assert.equal(await savePerson(eve, "bob", { has_access: false }), "");
    assert.equal((await accessOf("bob")).has_access, false);
    assert.equal(await savePerson(eve, "cy", { has_access: true }), "");
    assert.equal(await signIn(), "");
    for (const tab of [eve, cy]) tab.close();
  },

  async "whatever the People page showed, a save works just if that's still true"() {
    const accesses = ["reporter", "editor"].flatMap(role => [true, false].map(has_access => ({ role, has_access })));
    const other = new Tab(process.env.URL, chiefJar);
    const setBob = async access => assert.equal(await savePerson(await other.open("/people"), "bob", access), "");
    for (const shown of accesses) {
      for (const present of accesses) {
        for (const wanted of accesses) {
          await setBob(shown);
          await editor.open("/people");
          await setBob(present);
          const what = JSON.stringify({ shown, present, wanted });
          assert.match(await savePerson(editor, "bob", wanted), present === shown ? /^$/ : /Reload/, what);
          assert.deepEqual(await accessOf("bob"), present === shown ? wanted : present, what);
        }
      }
    }
  },

  async "a People page from before an upgrade, which doesn't say what it showed, saves nothing"() {
    await editor.open("/people");
    for (const field of editor.document.all(it => it.tag === "input" && it.hidden)) field.name = "";
    assert.match(await savePerson(editor, "bob", { has_access: true }), /Reload/);
    assert.equal((await accessOf("bob")).has_access, false);
  },

  async "an extension whose reply was lost isn't recorded again with a note"() {
    await editor.open("/agencies");
    await editor.submit("Add", { name: "Mayor", time_zone: "America/New_York", closes_at: "17:00",
                                 days_to_answer: "5", holidays: "2027-01-18" });
    const path = `/requests/${(await enter("Travel", { agency_id: mayor, delivered_at: "2027-01-05T10:00" })).id}`;
    await reporter.open(path);
    assert.match(await submitOver(losesReply, reporter, "Record an extension", { days: "10" }), /safe to try again/);
    assert.match(await reporter.submit("Record an extension", { note: "By letter" }), earlierWasSaved);
    assert.match(await reporter.submit("Record an extension"), earlierWasSaved);
    const { request, history } = await api(path);
    assert.deepEqual([request.deadline, history.map(entry => entry.note)], ["2027-01-27", [""]]);

    await reporter.open(path);
    assert.equal(await reporter.submit("Record an extension", { days: "10" }), "");
    assert.equal((await api(path)).request.deadline, "2027-02-10");
  },

  async "a request that's mended and sent again is entered once"() {
    for (const [network, subject, message] of [[losesCall, "Budget", /^$/], [losesReply, "Budgte", earlierWasSaved]]) {
      await reporter.open("/");
      assert.match(await submitOver(network, reporter, "Enter", { agency_id: mayor, subject: "Budgte" }), /safe to try again/);
      assert.match(await reporter.submit("Enter", { subject: "Budget" }), message);
      const entered = (await api("/requests")).requests.filter(it => /^Budg..$/.test(it.subject));
      assert.deepEqual(entered.map(it => it.subject), [subject]);
      await (await editor.open(`/requests/${entered[0].id}`)).submit("Withdraw the request");
    }
  },

  async "whatever happens to its tries, and however it's changed, a form records one thing"() {
    for (const tab of [reporter, watcher]) tab.close();
    const mishaps = ["lost call", "lost reply", "late call", "refusal"];
    for (const openForm of await recordingForms()) {
      for (const pair of mishaps.flatMap(first => mishaps.map(second => [first, second]))) {
        for (const isChanged of [false, true]) {
          for (const isDaysApart of [false, true]) await tryDespite(openForm, pair, isChanged, isDaysApart);
        }
      }
    }

    await watcher.open("/");
  },

  async "a page that the Back button brings back is loaded again"() {
    const { document } = editor;
    await editor.window.emit("pageshow", { persisted: true });
    await until("it's loaded again", () => editor.document !== document);
  },

  async "a watcher who has signed out elsewhere is asked to sign in"() {
    await isLive(watcher);
    const [stream] = watcher.openStreams;
    await reporter.open("/");
    assert.equal(await reporter.submit("Sign out"), "");
    stream.connection.abort();  // The server would end it within 30 s.
    await shows(watcher, "Sign in to the request board");
    assert.ok(!watcher.text.includes("Minutes"));
  },
};

// A failure of the pages' own script ends this process too.
process.on("exit", () => server?.kill("SIGKILL"));
(async () => {
  await start();
  for (const [name, step] of Object.entries(steps)) {
    console.log(name);
    await step();
  }

  process.exit(0);
})();
