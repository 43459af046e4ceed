// Keeps a page current. The server draws it, so at each change this fetches the same page again and
// updates <main> to match. In between, it only counts the bell down. Another script on the page may call
// `refresh` and `watchLoads`, and nothing else here.
//
// It's ES5, with no promises, because that's what the engine in test/live_page.py runs.
"use strict";

var offlineWarning = document.getElementById("offline");

var watchers = [];

// A watcher's `beforeLoad` is called as each load begins. If that brings a page, its `beforeRedraw` and
// `afterRedraw` are called too, before the next load begins.
function watchLoads(watcher) { watchers.push(watcher); }

// The bell's end by performance.now(), so that it doesn't matter if this screen's clock is wrong.
var bellEnds = 0;

// It counts from when the page was asked for, so a slow response can't promise more time than
// there is.
function startCountdown(askedAt) {
  var countdown = document.getElementById("countdown");
  if (countdown) bellEnds = askedAt + Number(countdown.dataset.remainingMs);
  drawCountdown();
}

function drawCountdown() {
  var countdown = document.getElementById("countdown");
  if (!countdown) return;
  var seconds = Math.max(0, Math.ceil((bellEnds - performance.now()) / 1000));
  countdown.textContent = Math.floor(seconds / 60) + ":" + ("0" + (seconds % 60)).slice(-2);
}

// Returns whether the response was a page to show.
function show(request, askedAt) {
  if (request.status === 401) location.reload(); // That shows the form for logging in.

  // A proxy may answer in the server's place, even with 200.
  var main = request.status === 200 && request.response && request.response.querySelector("main");
  if (!main) return false;
  watchers.forEach(function (watcher) { watcher.beforeRedraw(); });
  redraw(main);
  watchers.forEach(function (watcher) { watcher.afterRedraw(); });
  startCountdown(askedAt);
  return true;
}

function redraw(main) {
  var focused = document.activeElement;
  var successors = focused ? successorsOf(focused) : [];
  update(document.querySelector("main"), main);
  if (document.activeElement === focused) return;
  var successor = successors.map(function (id) { return document.getElementById(id); }).filter(Boolean)[0];
  if (successor) successor.focus({ preventScroll: true });
}

// The ids to give the focus to if this element loses it, best first. If it's gone for good, that's
// its row or section, or the next or previous one. It's never another button, which could then be
// pressed by mistake.
function successorsOf(element) {
  var place = element.closest("[tabindex]");
  var nearby = place ? [place, place.nextElementSibling, place.previousElementSibling] : [];
  return [element].concat(nearby).filter(Boolean).map(function (node) { return node.id; });
}

// Makes `shown` the same as `fresh`. A child that has an id in both stays in the document, and so
// keeps its scrolling, its caret and a click that's half done. The other children are replaced.
function update(shown, fresh) {
  if (shown.isEqualNode(fresh)) return;
  copyAttributes(shown, fresh);

  var freshIds = Object.create(null), kept = Object.create(null);
  childrenOf(fresh).forEach(function (node) { freshIds[node.id] = true; });
  childrenOf(shown).forEach(function (node) {
    if (node.id && freshIds[node.id]) kept[node.id] = node;
    else shown.removeChild(node);
  });

  var next = shown.firstChild;
  childrenOf(fresh).forEach(function (node) {
    var old = node.id && kept[node.id];
    if (old) update(old, node);
    if (old && old === next) next = next.nextSibling;
    else shown.insertBefore(old || node, next);
  });
}

function childrenOf(element) { return Array.prototype.slice.call(element.childNodes); }

function copyAttributes(shown, fresh) {
  shown.getAttributeNames().forEach(function (name) {
    if (!fresh.hasAttribute(name)) shown.removeAttribute(name);
  });
  fresh.getAttributeNames().forEach(function (name) {
    var value = fresh.getAttribute(name);
    if (shown.getAttribute(name) !== value) shown.setAttribute(name, value);
  });
}

// One load at a time, so that an older page can't arrive after a newer one.
var isLoading = false;
var isWanted = false;

function refresh() {
  isWanted = isLoading;
  if (isLoading) return;
  isLoading = true;
  watchers.forEach(function (watcher) { watcher.beforeLoad(); });

  var askedAt = performance.now();
  var request = new XMLHttpRequest();
  request.open("GET", location.pathname);
  request.responseType = "document";
  request.timeout = 5000;
  request.addEventListener("loadend", function () {
    isLoading = false;
    offlineWarning.hidden = show(request, askedAt);
    if (isWanted) refresh();
  });
  request.send();
}

function listen() {
  var events = new EventSource("/events");
  events.addEventListener("changed", refresh);
  events.addEventListener("error", function () {
    refresh();
    // The browser reconnects by itself, unless the server refused the stream.
    if (events.readyState === EventSource.CLOSED) setTimeout(listen, 3000);
  });
}

startCountdown(0); // performance.now() counts from when this page was asked for.
listen();
setInterval(drawCountdown, 200);
setInterval(refresh, 5000); // A dead connection raises no error, and the page mustn't look current.
