// Sends the presses on the clerk's page to the service's own routes, explains any that fails, and decides
// what the boxes for the figures hold. Of live.js it uses `refresh` and `watchLoads`, and it's ES5 too.
"use strict";

// ## The queue of presses

// It's outside <main>, so a refresh leaves it alone.
var notice = document.getElementById("failed-press");

// The presses that haven't been answered. Only the first has been sent, since the service may take
// two at once in either order, and "Close" mustn't overtake a mark.
var presses = [];

// A press has `what` to call it, a `method`, a `path` and perhaps a `body`. It may have `onDone`, and
// `onUnmade` for when it's refused or never sent. If it's left in doubt, neither is called.
function press(pressed) {
  notice.textContent = "";
  presses.push(pressed);
  if (presses.length === 1) sendFirstPress();
}

function sendFirstPress() {
  var first = presses[0];
  var request = new XMLHttpRequest();
  request.open(first.method, first.path);
  request.responseType = "json";
  request.timeout = 10000;
  request.addEventListener("loadend", function () {
    presses.shift();
    // A proxy may answer in the server's place with a page, even with 200.
    var isDone = request.status === 204 || (request.status === 200 && request.response);
    if (!isDone) giveUp(first, request);
    else if (first.onDone) first.onDone();
    if (presses.length > 0) sendFirstPress();
    refresh();
  });
  if (first.body) request.setRequestHeader("Content-Type", "application/json");
  request.send(first.body ? JSON.stringify(first.body) : null);
}

// The later presses are dropped, since the clerk made them believing that this one had worked.
function giveUp(failed, request) {
  var dropped = presses.map(function (later) { return quote(later.what); });
  var unmade = isRefused(request) ? presses.concat(failed) : presses;
  unmade.forEach(function (pressed) { if (pressed.onUnmade) pressed.onUnmade(); });
  presses = [];
  notice.textContent = quote(failed.what) + " " + explain(request)
    + (dropped.length > 0 ? " These were not sent: " + dropped.join(", ") + "." : "");
}

function quote(words) { return "\u201c" + words + "\u201d"; }

function isRefused(request) {
  return request.status === 507 || (request.status < 500 && request.response && request.response.message);
}

function explain(request) {
  if (!isRefused(request)) return "may not have been done: the service didn't confirm it. Check before you press again.";
  if (request.status === 404) return "was refused: that member isn't on the roll.";
  if (request.status === 507) return "was refused: the service has no room to save it.";
  return "was refused: " + inWords(request.response) + ".";
}

// A message about one figure begins with its name in the JSON, such as `bell_seconds`.
function inWords(reply) {
  return reply.field ? reply.message.replace(reply.field, reply.field.replace(/[._]/g, " ")) : reply.message;
}

// ## The buttons and the form

var lastPlace = null;

// Whether the latest click only repeated the one before. A form's button is clicked before it submits.
var isRepeat = false;

document.addEventListener("click", function (event) {
  var button = event.target.closest("button");
  if (!button) return;

  // By a double click's second half, "Close" may be where "Start a roll call" was.
  isRepeat = event.detail > 1 && button.parentNode === lastPlace;
  lastPlace = button.parentNode;
  if (isRepeat || !button.dataset.path) return;

  var member = document.getElementById(button.getAttribute("aria-describedby"));
  var direction = button.dataset.direction;
  press({
    what: button.textContent + (member ? " " + member.textContent : ""),
    method: button.dataset.method,
    path: button.dataset.path,
    body: direction && { direction: direction },
  });
});

// By this the service tells this page's saves from anyone else's, even one whose reply was lost.
var pageNumber = Math.floor(Math.random() * 1e15);

document.addEventListener("submit", function (event) {
  if (event.target.id !== "figures") return;
  event.preventDefault();
  if (isRepeat) {
    isRepeat = false;
    return;
  }

  var orders = {
    seats: readFigure("seats"),
    vacancies: readFigure("vacancies"),
    fraction: { numerator: readFigure("numerator"), denominator: readFigure("denominator") },
    bell_seconds: readFigure("bell-seconds"),
  };

  var save = beginSave();
  press({
    what: document.getElementById("save").textContent,
    method: "PUT",
    path: "/orders?shown=" + event.target.dataset.revision + "&page=" + pageNumber,
    body: orders,
    onDone: function () { confirmSave(save); },
    onUnmade: function () { forgetSave(save); },
  });
});

// What isn't a whole number is sent as it is, for the service to refuse.
function readFigure(id) {
  var box = document.getElementById(id);
  if (!/^\s*-?\d+\s*$/.test(box.value)) return box.value;

  // Or else "05" would still look typed once 5 is saved.
  var number = Number(box.value);
  if (box.value !== String(number)) box.value = String(number);
  return number;
}

// ## What a box holds
//
// A box follows what's saved, unless something else has been typed in it.

// The saves that the page may not be showing yet, oldest first. Each has what was `typed`, by the box's
// id, and a `stage`. That's "unconfirmed", then "confirmed", and then "reloading" once a load has begun.
var saves = [];

function allBoxes() { return Array.prototype.slice.call(document.querySelectorAll("input")); }

// While a box's save is on its way, even the old figure is a correction.
function isTyped(box) {
  return box.value !== box.defaultValue || saves.some(function (save) { return box.id in save.typed; });
}

function beginSave() {
  var save = { typed: {}, stage: "unconfirmed" };
  allBoxes().filter(isTyped).forEach(function (box) { save.typed[box.id] = { text: box.value, isRetyped: false }; });
  saves.push(save);
  return save;
}

// A save has all that was typed for the ones before it, so those no longer matter.
function confirmSave(save) {
  save.stage = "confirmed";
  if (saves.indexOf(save) > 0) saves = saves.slice(saves.indexOf(save));
}

function forgetSave(save) { saves = saves.filter(function (other) { return other !== save; }); }

document.addEventListener("input", function (event) {
  saves.forEach(function (save) {
    if (event.target.id in save.typed) save.typed[event.target.id].isRetyped = true;
  });
});

// A load that began before the reply may be from before the save. With no reply, there are only the
// saved figures to go by.
function isCaughtUp(save) {
  if (save.stage !== "unconfirmed") return save.stage === "reloading";
  return Object.keys(save.typed).every(function (id) {
    return document.getElementById(id).defaultValue === save.typed[id].text;
  });
}

// Once the page has caught up with a save, a box counts as typed in if it differs from what was sent.
// So does one where that was typed again, perhaps to answer someone else's change.
function settle(save) {
  for (var id in save.typed) {
    var box = document.getElementById(id), sent = save.typed[id];
    if (!sent.isRetyped || box.value !== sent.text) box.setAttribute("value", sent.text);
  }
}

// A redraw gives each box the saved figure as its `defaultValue`, so which ones follow is decided first.
var following = [];

watchLoads({
  beforeLoad: function () {
    saves.forEach(function (save) { if (save.stage === "confirmed") save.stage = "reloading"; });
  },
  beforeRedraw: function () {
    while (saves.length > 0 && isCaughtUp(saves[0])) settle(saves.shift());
    following = allBoxes().filter(function (box) { return !isTyped(box); });
  },
  afterRedraw: function () {
    following.forEach(function (box) { if (box.value !== box.defaultValue) box.value = box.defaultValue; });
  },
});
