// Sends the presses on the clerk's page to the service's own routes, and explains any refusal. The
// result is drawn by `refresh` in live.js, and like that file, this is ES5.
"use strict";

// It's outside <main>, so a refresh leaves it alone.
var notice = document.getElementById("failed-press");

// The presses that haven't been answered. Only the first has been sent, since the service may take
// two at once in either order, and "Close" mustn't overtake a mark.
var presses = [];

// The presses of "Save the figures" that the page may not be showing yet, oldest first. Each has what
// was `typed`, by the box's id. Such a box is held, since if it matches the old figure again, that's a
// correction.
var saves = [];

function press(what, method, path, body, typed) {
  var pressed = { what: what, method: method, path: path, body: body, typed: typed, doneAtLoad: null };
  notice.textContent = "";
  presses.push(pressed);
  if (typed) saves.push(pressed);
  if (presses.length === 1) sendFirstPress();
}

function sendFirstPress() {
  var first = presses[0];
  var request = new XMLHttpRequest();
  request.open(first.method, first.path);
  request.responseType = "json";
  request.timeout = 10000;
  request.addEventListener("loadend", function () {
    presses.shift();
    // A proxy may answer in the server's place with a page, even with 200.
    var isDone = request.status === 204 || (request.status === 200 && request.response);
    if (isDone) noteDone(first);
    else giveUp(first, request);
    if (presses.length > 0) sendFirstPress();
    refresh();
  });
  if (first.body) request.setRequestHeader("Content-Type", "application/json");
  request.send(first.body ? JSON.stringify(first.body) : null);
}

// A save has all that was typed for the ones before it, so those no longer matter.
function noteDone(done) {
  done.doneAtLoad = loadsBegun;
  if (saves.indexOf(done) > 0) saves = saves.slice(saves.indexOf(done));
}

// The later presses are dropped, since the clerk made them believing that this one had worked.
function giveUp(failed, request) {
  var dropped = presses.map(function (later) { return quote(later.what); });
  var unmade = isRefused(request) ? presses.concat(failed) : presses;
  saves = saves.filter(function (save) { return unmade.indexOf(save) < 0; });
  presses = [];
  notice.textContent = quote(failed.what) + " " + explain(request)
    + (dropped.length > 0 ? " These were not sent: " + dropped.join(", ") + "." : "");
}

function quote(words) { return "\u201c" + words + "\u201d"; }

function isRefused(request) {
  return request.status === 507 || (request.status < 500 && request.response && request.response.message);
}

function explain(request) {
  if (!isRefused(request)) return "may not have been done: the service didn't confirm it. Check before you press again.";
  if (request.status === 404) return "was refused: that member isn't on the roll.";
  if (request.status === 507) return "was refused: the service has no room to save it.";
  return "was refused: " + inWords(request.response) + ".";
}

// A message about one figure begins with its name in the JSON, such as `bell_seconds`.
function inWords(reply) {
  return reply.field ? reply.message.replace(reply.field, reply.field.replace(/[._]/g, " ")) : reply.message;
}

var lastPlace = null;

// Whether the latest click only repeated the one before. A form's button is clicked before it submits.
var isRepeat = false;

document.addEventListener("click", function (event) {
  var button = event.target.closest("button");
  if (!button) return;

  // By a double click's second half, "Close" may be where "Start a roll call" was.
  isRepeat = event.detail > 1 && button.parentNode === lastPlace;
  lastPlace = button.parentNode;
  if (isRepeat || !button.dataset.path) return;

  var member = document.getElementById(button.getAttribute("aria-describedby"));
  var what = button.textContent + (member ? " " + member.textContent : "");
  var direction = button.dataset.direction;
  press(what, button.dataset.method, button.dataset.path, direction && { direction: direction });
});

// By this the service tells this page's saves from anyone else's, even one whose reply was lost.
var pageNumber = Math.floor(Math.random() * 1e15);

document.addEventListener("submit", function (event) {
  if (event.target.id !== "figures") return;
  event.preventDefault();
  if (isRepeat) {
    isRepeat = false;
    return;
  }

  var path = "/orders?shown=" + event.target.dataset.revision + "&page=" + pageNumber;
  var orders = {
    seats: readFigure("seats"),
    vacancies: readFigure("vacancies"),
    fraction: { numerator: readFigure("numerator"), denominator: readFigure("denominator") },
    bell_seconds: readFigure("bell-seconds"),
  };

  var typed = {};
  Array.prototype.forEach.call(event.target.querySelectorAll("input"), function (box) {
    if (isTyped(box)) typed[box.id] = { text: box.value, isRetyped: false };
  });
  press(document.getElementById("save").textContent, "PUT", path, orders, typed);
});

// What isn't a whole number is sent as it is, for the service to refuse.
function readFigure(id) {
  var box = document.getElementById(id);
  if (!/^\s*-?\d+\s*$/.test(box.value)) return box.value;

  // Or else "05" would still look typed once 5 is saved.
  var number = Number(box.value);
  if (box.value !== String(number)) box.value = String(number);
  return number;
}

isHeld = function (box) { return saves.some(function (save) { return box.id in save.typed; }); };

document.addEventListener("input", function (event) {
  saves.forEach(function (save) {
    if (event.target.id in save.typed) save.typed[event.target.id].isRetyped = true;
  });
});

// Once the page has caught up with a save, a box counts as typed in if it differs from what was sent.
// So does one where that was typed again, perhaps to answer someone else's change.
beforeRedraw = function () {
  while (saves.length > 0 && isCaughtUp(saves[0])) {
    var typed = saves.shift().typed;
    for (var id in typed) {
      var box = document.getElementById(id), sent = typed[id];
      if (!sent.isRetyped || box.value !== sent.text) box.setAttribute("value", sent.text);
    }
  }
};

// A load that began before the reply may be from before the save. With no reply, there are only the
// saved figures to go by.
function isCaughtUp(save) {
  if (save.doneAtLoad !== null) return loadsBegun > save.doneAtLoad;
  return Object.keys(save.typed).every(function (id) {
    return document.getElementById(id).defaultValue === save.typed[id].text;
  });
}
