// The few parts of a browser that the scripts in src/web use. Using any other throws, and fails the test.
// Nothing happens by itself: tab.py moves the clock, and answers the requests and the streams.
"use strict";

var fake = {
  now: 0, timers: [], requests: [], streams: [], reloads: 0, focused: null, focusings: 0, scrolls: 0,
  formsSent: [],
};

// ## Documents. A tree is [tag, attributes, children], and a child is a tree or a text.

function TextNode(text, parent) {
  this.textContent = text;
  this.parentNode = parent;
  Object.seal(this);
}

function Element(tree, parent) {
  this.tag = tree[0];
  this.attributes = tree[1];
  this.parentNode = parent;
  this.listeners = [];
  this.typed = null;
  this.hidden = "hidden" in this.attributes;
  this.childNodes = tree[2].map(function (child) {
    return typeof child === "string" ? new TextNode(child, this) : new Element(child, this);
  }, this);
  Object.seal(this);
}

function treeOf(node) {
  if (node instanceof TextNode) return node.textContent;
  return [node.tag, node.attributes, node.childNodes.map(treeOf)];
}

function beside(node, nodes, step) { return nodes[nodes.indexOf(node) + step] || null; }

Element.prototype = {
  get id() { return this.attributes.id || ""; },
  get tagName() { return this.tag.toUpperCase(); },
  // As in a browser, a box shows its attribute until its value is set, by typing or by a script.
  get defaultValue() { return this.attributes.value; },
  get value() { return this.typed === null ? this.defaultValue : this.typed; },
  set value(text) { this.typed = String(text); },
  get dataset() {
    var dataset = {};
    this.getAttributeNames().forEach(function (name) {
      if (name.indexOf("data-") !== 0) return;
      var key = name.slice(5).replace(/-([a-z])/g, function (_, c) { return c.toUpperCase(); });
      dataset[key] = this.attributes[name];
    }, this);
    return dataset;
  },
  getAttributeNames: function () { return Object.keys(this.attributes); },
  hasAttribute: function (name) { return name in this.attributes; },
  getAttribute: function (name) { return this.hasAttribute(name) ? this.attributes[name] : null; },
  setAttribute: function (name, value) { this.attributes[name] = String(value); },
  removeAttribute: function (name) { delete this.attributes[name]; },
  isEqualNode: function (other) {
    return JSON.stringify(treeOf(this)) === JSON.stringify(treeOf(other));
  },

  get children() { return this.childNodes.filter(function (node) { return node instanceof Element; }); },
  get firstChild() { return this.childNodes[0] || null; },
  get nextSibling() { return beside(this, this.parentNode.childNodes, 1); },
  get nextElementSibling() { return beside(this, this.parentNode.children, 1); },
  get previousElementSibling() { return beside(this, this.parentNode.children, -1); },
  findAll: function (isWanted) {
    return this.children.reduce(function (found, child) {
      return found.concat(isWanted(child) ? [child] : [], child.findAll(isWanted));
    }, []);
  },
  getElementById: function (id) {
    return this.findAll(function (element) { return element.attributes.id === id; })[0] || null;
  },
  // A selector is a tag, or an attribute's name in brackets.
  matches: function (selector) {
    return selector[0] === "[" ? this.hasAttribute(selector.slice(1, -1)) : this.tag === selector;
  },
  querySelectorAll: function (selector) {
    return this.findAll(function (element) { return element.matches(selector); });
  },
  querySelector: function (selector) { return this.querySelectorAll(selector)[0] || null; },
  closest: function (selector) {
    return this.matches(selector) ? this : this.parentNode && this.parentNode.closest(selector);
  },

  // As in a browser, an element loses the focus when it leaves the document, even just to be moved.
  removeChild: function (node) {
    if (node.parentNode !== this) throw new Error("that isn't a child");
    for (var at = fake.focused; at; at = at.parentNode) {
      if (at === node) fake.focused = null;
    }
    this.childNodes.splice(this.childNodes.indexOf(node), 1);
    node.parentNode = null;
  },
  insertBefore: function (node, next) {
    if (next && next.parentNode !== this) throw new Error("that isn't a child");
    if (node.parentNode) node.parentNode.removeChild(node);
    this.childNodes.splice(next ? this.childNodes.indexOf(next) : this.childNodes.length, 0, node);
    node.parentNode = this;
  },

  addEventListener: addListener,
  get activeElement() { return fake.focused || this.querySelector("body"); },
  focus: function (options) {
    var isControl = ["a", "button", "input"].indexOf(this.tag) >= 0;
    if (!isControl && !this.hasAttribute("tabindex")) return;
    fake.focused = this;
    fake.focusings += 1;
    if (!(options && options.preventScroll)) fake.scrolls += 1;
  },
  get textContent() {
    return this.childNodes.map(function (node) { return node.textContent; }).join("");
  },
  set textContent(text) { this.childNodes = [new TextNode(String(text), this)]; },
};

// Events only have listeners on the document. `detail` is 2 for the second half of a double click.
fake.click = function (element, detail) {
  element.focus({ preventScroll: true });
  fake.fire(document, "click", { target: element, detail: detail });
  var form = element.tag === "button" && element.closest("form");
  if (!form) return;
  var isPrevented = false;
  fake.fire(document, "submit", { target: form, preventDefault: function () { isPrevented = true; } });
  if (!isPrevented) fake.formsSent.push(form.id);
};

var document = null;
var location = { pathname: null, reload: function () { fake.reloads += 1; } };

// ## Time

var performance = { now: function () { return fake.now; } };

function setTimeout(run, delay) { fake.timers.push({ at: fake.now + delay, run: run }); }

function setInterval(run, period) {
  setTimeout(function () { setInterval(run, period); run(); }, period);
}

fake.wait = function (ms) {
  var end = fake.now + ms;
  for (;;) {
    var next = fake.timers.reduce(function (a, b) { return a && a.at <= b.at ? a : b; }, null);
    if (!next || next.at > end) break;
    fake.timers.splice(fake.timers.indexOf(next), 1);
    fake.now = next.at;
    next.run();
  }
  fake.now = end;
};

// ## The network

function addListener(name, listener) { this.listeners.push({ name: name, run: listener }); }

fake.fire = function (target, name, event) {
  target.listeners.forEach(function (listener) { if (listener.name === name) listener.run(event); });
};

function XMLHttpRequest() {
  this.listeners = [];
  this.headers = {};
}

XMLHttpRequest.prototype = {
  addEventListener: addListener,
  open: function (method, path) { this.method = method; this.path = path; },
  setRequestHeader: function (name, value) { this.headers[name] = value; },
  send: function (body) {
    var request = this;
    request.body = body || null;
    fake.requests.push(request);
    if (!request.timeout) return;
    setTimeout(function () { fake.finish(request, 0, null); }, request.timeout);
  },
};

// The status is 0 if no response came, and the content is a tree for HTML, an object for JSON, or null.
fake.finish = function (request, status, content) {
  if (fake.requests.indexOf(request) < 0) return;
  fake.requests.splice(fake.requests.indexOf(request), 1);
  request.status = status;
  request.response = null;
  if (request.responseType === "document" && Array.isArray(content)) request.response = new Element(content, null);
  if (request.responseType === "json" && !Array.isArray(content)) request.response = content;
  fake.fire(request, "loadend");
};

function EventSource(path) {
  this.path = path;
  this.readyState = EventSource.CONNECTING;
  this.listeners = [];
  fake.streams.push(this);
}

EventSource.CONNECTING = 0;
EventSource.OPEN = 1;
EventSource.CLOSED = 2;
EventSource.prototype = { addEventListener: addListener };

// Only the latest stream is connected, so the tests check that a page has no other.
fake.signal = function (state, name) {
  var stream = fake.streams[fake.streams.length - 1];
  stream.readyState = EventSource[state];
  if (state === "CLOSED") fake.streams.pop();
  fake.fire(stream, name);
};
