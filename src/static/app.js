// The server draws every page. This sends their forms to the API, and keeps a live page fresh.
"use strict";

const retryDelay = 5000;

// An optional field that's left blank isn't sent. A textarea with data-lines is a list.
function fieldsOf(form) {
  const fields = {};
  for (const input of form.elements) {
    if (!input.name) continue;
    if (input.type === "checkbox") fields[input.name] = input.checked;
    else if ("lines" in input.dataset) fields[input.name] = input.value.split(/[\s,]+/).filter(Boolean);
    else if (input.value === "") continue;
    else if (input.type === "number") fields[input.name] = Number(input.value);
    else fields[input.name] = input.value;
  }

  return fields;
}

// A form keeps one id until it succeeds, however it's changed, and the server saves one thing at most
// for each id. A refusal settles nothing, since an earlier try may be saved or still on its way.
const formIds = new WeakMap();

async function send(form) {
  if (!formIds.has(form)) formIds.set(form, crypto.randomUUID());
  const id = formIds.get(form);
  const response = await fetch(form.getAttribute("action"), {
    method: form.dataset.method ?? "POST",
    headers: { "content-type": "application/json", "idempotency-key": id, "form-id": id },
    body: JSON.stringify(fieldsOf(form)),
  });

  if (response.ok) formIds.delete(form);
  return response;
}

document.addEventListener("submit", async event => {
  event.preventDefault();
  const form = event.target;
  const button = form.querySelector("button");
  const output = form.querySelector("output");
  button.disabled = true;
  output.textContent = "";
  try {
    const response = await send(form);
    if (!response.ok) {
      output.textContent = (await response.json()).message;
    } else if (form.dataset.done) {
      output.textContent = form.dataset.done;
    } else {
      // The button stays off while the next page loads.
      form.reset();
      if (form.dataset.then) location.assign(form.dataset.then);
      else location.reload();
      return;
    }
  } catch {
    output.textContent = "The server didn't answer. It's safe to try again.";
  }

  button.disabled = false;
});

// The Back button may bring back a page as it was left, with old data and a button that's off.
addEventListener("pageshow", event => { if (event.persisted) location.reload(); });

// A mailed link has its code after the #, which keeps it out of logs.
const code = document.querySelector("input[name=code]");
if (code) code.value = location.hash.slice(1);

function keepFresh(live, warning) {
  let changes = null;
  let isStale = false;
  let isLoading = false;

  // Only one load runs at a time, so an older page never replaces a newer one.
  async function refresh() {
    isStale = true;
    if (isLoading) return;
    isLoading = true;
    while (isStale) {
      isStale = false;
      try {
        const response = await fetch(location.pathname + location.search, { cache: "no-store" });
        if (response.status === 401) return location.reload();
        if (!response.ok) throw new Error(`status ${response.status}`);
        const page = new DOMParser().parseFromString(await response.text(), "text/html");
        live.replaceChildren(...page.getElementById("live").childNodes);
        warning.hidden = changes?.readyState === EventSource.OPEN;
      } catch {
        warning.hidden = false;
        isStale = true;
        await new Promise(resolve => setTimeout(resolve, retryDelay));
      }
    }

    isLoading = false;
  }

  // A browser has only a few connections to a site, so a hidden tab gives up its stream. Each new
  // stream begins with an event.
  function connect() {
    changes?.close();
    if (document.hidden) return;
    changes = new EventSource("/api/changes");
    changes.addEventListener("changed", refresh);
    changes.addEventListener("error", () => {
      warning.hidden = false;

      // The browser doesn't try again after a refusal, which may mean that the session has ended.
      if (changes.readyState !== EventSource.CLOSED) return;
      refresh();
      setTimeout(connect, retryDelay);
    });
  }

  document.addEventListener("visibilitychange", connect);
  connect();
}

const live = document.getElementById("live");
if (live) keepFresh(live, document.getElementById("offline"));
