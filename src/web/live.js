// Keeps a page current. The server draws it, so at each change this fetches the same page again and
// swaps in its <main>. In between, it only counts the bell down.
//
// It's ES5, with no promises, because that's what the engine in test/live_page.py runs.
"use strict";

var offlineWarning = document.getElementById("offline");

// The bell's end by performance.now(), so that it doesn't matter if this screen's clock is wrong.
var bellEnds = 0;

// It counts from when the page was asked for, so a slow response can't promise more time than
// there is.
function startCountdown(askedAt) {
  var countdown = document.getElementById("countdown");
  if (countdown) bellEnds = askedAt + Number(countdown.dataset.remainingMs);
  drawCountdown();
}

function drawCountdown() {
  var countdown = document.getElementById("countdown");
  if (!countdown) return;
  var seconds = Math.max(0, Math.ceil((bellEnds - performance.now()) / 1000));
  countdown.textContent = Math.floor(seconds / 60) + ":" + ("0" + (seconds % 60)).slice(-2);
}

// Returns whether the response was a page to show.
function show(request, askedAt) {
  if (request.status === 401) location.reload(); // That shows the form for logging in.

  // A proxy may answer in the server's place, even with 200.
  var main = request.status === 200 && request.response && request.response.querySelector("main");
  if (!main) return false;
  replaceMain(main);
  startCountdown(askedAt);
  return true;
}

// If the keyboard's focus was in the old one, it goes to the element that has the same id.
function replaceMain(main) {
  var focused = document.activeElement;
  document.querySelector("main").replaceWith(main);
  var successor = focused && focused.id && document.getElementById(focused.id);
  if (successor && successor !== focused) successor.focus({ preventScroll: true });
}

// One load at a time, so that an older page can't arrive after a newer one.
var isLoading = false;
var isWanted = false;

function refresh() {
  isWanted = isLoading;
  if (isLoading) return;
  isLoading = true;

  var askedAt = performance.now();
  var request = new XMLHttpRequest();
  request.open("GET", location.pathname);
  request.responseType = "document";
  request.timeout = 5000;
  request.addEventListener("loadend", function () {
    isLoading = false;
    offlineWarning.hidden = show(request, askedAt);
    if (isWanted) refresh();
  });
  request.send();
}

function listen() {
  var events = new EventSource("/events");
  events.addEventListener("changed", refresh);
  events.addEventListener("error", function () {
    refresh();
    // The browser reconnects by itself, unless the server refused the stream.
    if (events.readyState === EventSource.CLOSED) setTimeout(listen, 3000);
  });
}

startCountdown(0); // performance.now() counts from when this page was asked for.
listen();
setInterval(drawCountdown, 200);
setInterval(refresh, 5000); // A dead connection raises no error, and the page mustn't look current.
