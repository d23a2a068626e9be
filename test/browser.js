// A stand-in for a browser, with just the parts that src/static/app.js uses. It loads the server's
// real pages and runs their script. It draws nothing, and doesn't validate forms.
"use strict";
const vm = require("node:vm");

const emptyTags = new Set(["input", "link", "meta"]);
const entities = { amp: "&", lt: "<", gt: ">", quot: '"', "#39": "'", "#x27": "'" };
const unescaped = text => text.replace(/&([#\w]+);/g, (whole, name) => entities[name] ?? whole);
const sleep = ms => new Promise(resolve => setTimeout(resolve, ms));

class Listeners {
  listeners = [];
  addEventListener(type, listener) { this.listeners.push([type, listener]); }
  emit(type, event = {}) {
    return Promise.all(this.listeners.filter(([it]) => it === type).map(([, run]) => run(event)));
  }
}

class Element extends Listeners {
  childNodes = [];

  constructor(tag, attributes = {}) {
    super();
    Object.assign(this, { tag, attributes, name: attributes.name ?? "", type: attributes.type });
    this.hidden = "hidden" in attributes;
    this.dataset = Object.fromEntries(Object.entries(attributes)
      .filter(([name]) => name.startsWith("data-")).map(([name, value]) => [name.slice(5), value]));
  }

  get textContent() { return this.childNodes.map(it => it.textContent ?? it).join(""); }
  set textContent(text) { this.childNodes = [String(text)]; }
  get elements() { return this.all(it => ["input", "select", "textarea", "button", "output"].includes(it.tag)); }

  all(test) {
    return this.childNodes.filter(it => it instanceof Element)
      .flatMap(it => [...(test(it) ? [it] : []), ...it.all(test)]);
  }

  getAttribute(name) { return this.attributes[name] ?? null; }
  getElementById(id) { return this.all(it => it.attributes.id === id)[0] ?? null; }
  replaceChildren(...nodes) { this.childNodes = nodes; }

  querySelector(selector) {
    const [, tag, name, value] = selector.match(/^(\w+)(?:\[(\w+)=([^\]]+)\])?$/);
    return this.all(it => it.tag === tag && (!name || it.attributes[name] === value))[0] ?? null;
  }

  reset() {
    for (const field of this.elements) {
      const options = field.all(it => it.tag === "option");
      const source = options.find(it => "selected" in it.attributes) ?? options[0] ?? field;
      field.value = field.tag === "textarea" ? field.textContent : source.attributes.value ?? "";
      field.checked = "checked" in field.attributes;
    }
  }
}

function parse(html) {
  const open = [new Element("document")];
  for (const [, slash, tag, rest, text] of html.matchAll(/<(\/?)([!\w]+)([^>]*)>|([^<]+)/g)) {
    if (text) open.at(-1).childNodes.push(unescaped(text));
    else if (slash) {
      if (open.pop().tag !== tag) throw new Error(`</${tag}> closes another element`);
    } else if (tag !== "!doctype") {
      const pairs = [...rest.matchAll(/([\w-]+)(?:=(["'])(.*?)\2)?/gs)];
      const element = new Element(tag, Object.fromEntries(pairs.map(it => [it[1], unescaped(it[3] ?? "")])));
      open.at(-1).childNodes.push(element);
      if (!emptyTags.has(tag)) open.push(element);
    }
  }

  open[0].reset();
  return open[0];
}

// As in a browser, a broken connection is tried again, but a refusal is final.
class EventSource extends Listeners {
  static CONNECTING = 0;
  static OPEN = 1;
  static CLOSED = 2;
  readyState = EventSource.CONNECTING;

  constructor(tab, path) {
    super();
    tab.streams.push(this);
    this.run(tab, path);
  }

  async run(tab, path) {
    while (this.readyState !== EventSource.CLOSED) {
      this.connection = new AbortController();
      let isRefused = false;
      try {
        const response = await tab.fetch(path, { signal: this.connection.signal });
        isRefused = response.status !== 200;
        if (!isRefused) await this.read(response);
      } catch {}

      if (this.readyState === EventSource.CLOSED) return;
      this.readyState = isRefused ? EventSource.CLOSED : EventSource.CONNECTING;
      this.emit("error");
      await sleep(50);
    }
  }

  async read(response) {
    if (this.readyState === EventSource.CLOSED) return;
    this.readyState = EventSource.OPEN;
    let unread = "";
    for await (const chunk of response.body.pipeThrough(new TextDecoderStream())) {
      const events = (unread + chunk).split("\n\n");
      unread = events.pop();
      for (const event of events.filter(it => /^data/m.test(it))) {
        this.emit(event.match(/^event: ?(.*)$/m)?.[1] ?? "message");
      }
    }
  }

  close() {
    this.readyState = EventSource.CLOSED;
    this.connection.abort();
  }
}

// Tabs that share a `jar` share a sign-in. A test can set `network` to lose or delay a call, or to
// replace some of its headers.
class Tab {
  streams = [];
  network = (_path, send) => send();

  constructor(site, jar) { Object.assign(this, { site, jar }); }

  fetch(path, options = {}) {
    return this.network(path, async replaced => {
      const headers = { ...options.headers, ...replaced, origin: this.site, cookie: this.jar.cookie ?? "" };
      const response = await fetch(this.site + path, { ...options, headers });
      for (const cookie of response.headers.getSetCookie()) this.jar.cookie = cookie.split(";")[0];
      return response;
    });
  }

  async open(address) {
    this.close();
    const { pathname, search, hash } = new URL(address, this.site);
    const document = parse(await (await this.fetch(pathname + search)).text());
    const script = await (await this.fetch(document.querySelector("script").getAttribute("src"))).text();
    const [tab, window] = [this, new Listeners()];
    const go = to => { this.loading = this.open(to); };
    Object.assign(this, { document, window, pathname });
    vm.runInNewContext(script, {
      document,
      crypto,
      location: { pathname, search, hash, assign: go, reload: () => go(address) },
      addEventListener: (type, listener) => window.addEventListener(type, listener),
      fetch: (path, options = {}) =>
        this.fetch(path, { ...options, headers: { ...options.headers, referer: this.site + pathname + search } }),
      // Timers run 50 times as fast, and end with their page.
      setTimeout: (run, ms) => setTimeout(() => { if (this.window === window) run(); }, ms / 50),
      DOMParser: class { parseFromString(html) { return parse(html); } },
      EventSource: class extends EventSource { constructor(path) { super(tab, path); } },
    });
    return this;
  }

  close() {
    this.window = null;
    for (const stream of this.streams.splice(0)) stream.close();
  }

  get text() { return this.document.textContent; }
  get openStreams() { return this.streams.filter(it => it.readyState === EventSource.OPEN); }

  form(button) {
    return this.document.all(it => it.tag === "form" && it.querySelector("button").textContent === button)[0];
  }

  // Fills in the form that has this button, and presses it. A select takes an option's label.
  // Returns the form's message, once any page that it leads to has loaded.
  async submit(button, values = {}, form = this.form(button)) {
    for (const [name, value] of Object.entries(values)) {
      const field = form.elements.find(it => it.name === name);
      if (field.type === "checkbox") field.checked = value;
      else if (field.tag !== "select") field.value = value;
      else field.value = field.all(it => it.textContent === value)[0].attributes.value;
    }

    if (form.querySelector("button").disabled) throw new Error(`${button} can't be pressed`);
    let isPrevented = false;
    await this.document.emit("submit", { target: form, preventDefault() { isPrevented = true; } });
    if (!isPrevented) throw new Error("the browser would have sent the form itself");
    await this.loading;
    return form.querySelector("output").textContent;
  }
}

module.exports = { Tab, sleep };
