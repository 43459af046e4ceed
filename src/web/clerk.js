// Sends the presses on the clerk's page to the service's own routes, and explains any refusal. The
// result is drawn by `refresh` in live.js, and like that file, this is ES5.
"use strict";

// It's outside <main>, so a refresh leaves it alone.
var refusal = document.getElementById("refusal");

// The presses that haven't been answered. Only the first has been sent, since the service may take
// two at once in either order, and "Close" mustn't overtake a mark.
var presses = [];

function press(what, method, path, body) {
  refusal.textContent = "";
  presses.push({ what: what, method: method, path: path, body: body });
  if (presses.length === 1) sendFirstPress();
}

function sendFirstPress() {
  var first = presses[0];
  var request = new XMLHttpRequest();
  request.open(first.method, first.path);
  request.responseType = "json";
  request.timeout = 10000;
  request.addEventListener("loadend", function () {
    presses.shift();
    // A proxy may answer in the server's place with a page, even with 200.
    var isDone = request.status === 204 || (request.status === 200 && request.response);
    if (!isDone) giveUp(first, request);
    if (presses.length > 0) sendFirstPress();
    refresh();
  });
  if (first.body) request.setRequestHeader("Content-Type", "application/json");
  request.send(first.body ? JSON.stringify(first.body) : null);
}

// The later presses are dropped, since the clerk made them believing that this one had worked.
function giveUp(failed, request) {
  var dropped = presses.map(function (later) { return quote(later.what); });
  presses = [];
  refusal.textContent = quote(failed.what) + " " + explain(request)
    + (dropped.length > 0 ? " These were not sent: " + dropped.join(", ") + "." : "");
}

function quote(words) { return "\u201c" + words + "\u201d"; }

function explain(request) {
  var reply = request.response;
  if (request.status === 404 && reply) return "was refused: that member isn't on the roll.";
  if (request.status === 507) return "was refused: the service has no room to save it.";
  if (request.status < 500 && reply && reply.message) return "was refused: " + inWords(reply) + ".";
  return "may not have been done: the service didn't confirm it. Check before you press again.";
}

// A message about one figure begins with its name in the JSON, such as `bell_seconds`.
function inWords(reply) {
  return reply.field ? reply.message.replace(reply.field, reply.field.replace(/[._]/g, " ")) : reply.message;
}

var lastPlace = null;

document.addEventListener("click", function (event) {
  var button = event.target.closest("[data-path]");
  if (!button) return;

  // By a double click's second half, "Close" may be where "Start a roll call" was.
  if (event.detail > 1 && button.parentNode === lastPlace) return;
  lastPlace = button.parentNode;

  var member = document.getElementById(button.getAttribute("aria-describedby"));
  var what = button.textContent + (member ? " " + member.textContent : "");
  var direction = button.dataset.direction;
  press(what, button.dataset.method, button.dataset.path, direction && { direction: direction });
});

// By this the service tells this page's saves from anyone else's, even one whose reply was lost.
var pageNumber = Math.floor(Math.random() * 1e15);

document.addEventListener("submit", function (event) {
  if (event.target.id !== "figures") return;
  event.preventDefault();
  var path = "/orders?shown=" + event.target.dataset.revision + "&page=" + pageNumber;
  press(document.getElementById("save").textContent, "PUT", path, {
    seats: readFigure("seats"),
    vacancies: readFigure("vacancies"),
    fraction: { numerator: readFigure("numerator"), denominator: readFigure("denominator") },
    bell_seconds: readFigure("bell-seconds"),
  });
});

// What isn't a whole number is sent as it is, for the service to refuse.
function readFigure(id) {
  var box = document.getElementById(id);
  if (!/^\s*-?\d+\s*$/.test(box.value)) return box.value;

  // Or else "05" would still look typed once 5 is saved.
  var number = Number(box.value);
  if (box.value !== String(number)) box.value = String(number);
  return number;
}
