// The few parts of a browser that src/web/live.js uses. Using any other throws, and fails the test.
// Nothing happens by itself: tab.py moves the clock, and answers the requests and the streams.
"use strict";

var fake = { now: 0, timers: [], requests: [], streams: [], reloads: 0, focused: null, scrolls: 0 };

// ## Documents. A tree is [tag, attributes, children], and a child is a tree or a text.

function Element(tree, parent) {
  this.tag = tree[0];
  this.attributes = tree[1];
  this.parent = parent;
  this.id = this.attributes.id || "";
  this.hidden = "hidden" in this.attributes;
  this.dataset = {};
  Object.keys(this.attributes).forEach(function (name) {
    if (name.indexOf("data-") !== 0) return;
    var key = name.slice(5).replace(/-([a-z])/g, function (_, c) { return c.toUpperCase(); });
    this.dataset[key] = this.attributes[name];
  }, this);
  this.children = tree[2].map(function (child) {
    return typeof child === "string" ? child : new Element(child, this);
  }, this);
  Object.seal(this);
}

Element.prototype = {
  findAll: function (isWanted) {
    return this.children.reduce(function (found, child) {
      if (typeof child === "string") return found;
      return found.concat(isWanted(child) ? [child] : [], child.findAll(isWanted));
    }, []);
  },
  getElementById: function (id) {
    return this.findAll(function (element) { return element.attributes.id === id; })[0] || null;
  },
  querySelectorAll: function (tag) {
    return this.findAll(function (element) { return element.tag === tag; });
  },
  querySelector: function (tag) { return this.querySelectorAll(tag)[0] || null; },
  // As in a browser, what isn't an element becomes text, even if it's null.
  replaceWith: function (other) {
    var siblings = this.parent.children;
    if (other instanceof Element) other.parent = this.parent;
    siblings[siblings.indexOf(this)] = other instanceof Element ? other : String(other);
  },
  // As in a browser, the body has the focus once the element that had it has left the document.
  get activeElement() {
    var found = this.findAll(function (element) { return element === fake.focused; });
    return found[0] || this.querySelector("body");
  },
  focus: function (options) {
    fake.focused = this;
    if (!(options && options.preventScroll)) fake.scrolls += 1;
  },
  get textContent() {
    return this.children.map(function (child) {
      return typeof child === "string" ? child : child.textContent;
    }).join("");
  },
  set textContent(text) { this.children = [String(text)]; },
};

var document = null;
var location = { pathname: null, reload: function () { fake.reloads += 1; } };

// ## Time

var performance = { now: function () { return fake.now; } };

function setTimeout(run, delay) { fake.timers.push({ at: fake.now + delay, run: run }); }

function setInterval(run, period) {
  setTimeout(function () { setInterval(run, period); run(); }, period);
}

fake.wait = function (ms) {
  var end = fake.now + ms;
  for (;;) {
    var next = fake.timers.reduce(function (a, b) { return a && a.at <= b.at ? a : b; }, null);
    if (!next || next.at > end) break;
    fake.timers.splice(fake.timers.indexOf(next), 1);
    fake.now = next.at;
    next.run();
  }
  fake.now = end;
};

// ## The network

function addListener(name, listener) { this.listeners.push({ name: name, run: listener }); }

fake.fire = function (target, name) {
  target.listeners.forEach(function (listener) { if (listener.name === name) listener.run({}); });
};

function XMLHttpRequest() { this.listeners = []; }

XMLHttpRequest.prototype = {
  addEventListener: addListener,
  open: function (method, path) { this.method = method; this.path = path; },
  send: function () {
    var request = this;
    fake.requests.push(request);
    if (!request.timeout) return;
    setTimeout(function () { fake.finish(request, 0, null); }, request.timeout);
  },
};

// The status is 0 if no response came, and the tree is null unless the response is HTML.
fake.finish = function (request, status, tree) {
  if (fake.requests.indexOf(request) < 0) return;
  fake.requests.splice(fake.requests.indexOf(request), 1);
  request.status = status;
  request.response = tree && request.responseType === "document" ? new Element(tree, null) : null;
  fake.fire(request, "loadend");
};

function EventSource(path) {
  this.path = path;
  this.readyState = EventSource.CONNECTING;
  this.listeners = [];
  fake.streams.push(this);
}

EventSource.CONNECTING = 0;
EventSource.OPEN = 1;
EventSource.CLOSED = 2;
EventSource.prototype = { addEventListener: addListener };

// Only the latest stream is connected, so the tests check that a page has no other.
fake.signal = function (state, name) {
  var stream = fake.streams[fake.streams.length - 1];
  stream.readyState = EventSource[state];
  if (state === "CLOSED") fake.streams.pop();
  fake.fire(stream, name);
};
