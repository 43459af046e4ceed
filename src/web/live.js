// Keeps a page current. The server draws it, so at each change this fetches the same page again and
// swaps in its <main>. In between, it only counts the bell down.
"use strict";

const offlineWarning = document.getElementById("offline");

// The bell's end by performance.now(), so that it doesn't matter if this screen's clock is wrong.
let bellEnds = 0;

function startCountdown() {
  const countdown = document.getElementById("countdown");
  if (countdown) bellEnds = performance.now() + Number(countdown.dataset.remainingMs);
}

function drawCountdown() {
  const countdown = document.getElementById("countdown");
  if (!countdown) return;
  const seconds = Math.max(0, Math.ceil((bellEnds - performance.now()) / 1000));
  countdown.textContent = Math.floor(seconds / 60) + ":" + String(seconds % 60).padStart(2, "0");
}

async function load() {
  const options = { cache: "no-store", signal: AbortSignal.timeout(5000) };
  const response = await fetch(location.pathname, options);
  if (response.status === 401) location.reload(); // That shows the form for logging in.
  if (!response.ok) throw new Error("the server responded with " + response.status);
  const page = new DOMParser().parseFromString(await response.text(), "text/html");
  document.querySelector("main").replaceWith(page.querySelector("main"));
  startCountdown();
}

// One load at a time, so that an older page can't arrive after a newer one.
let isLoading = false;
let isWanted = false;

async function refresh() {
  isWanted = true;
  if (isLoading) return;
  isLoading = true;
  while (isWanted) {
    isWanted = false;
    offlineWarning.hidden = await load().then(() => true, () => false);
  }
  isLoading = false;
}

function listen() {
  const events = new EventSource("/events");
  events.addEventListener("changed", refresh);
  events.addEventListener("error", () => {
    refresh();
    // The browser reconnects by itself, unless the server refused the stream.
    if (events.readyState === EventSource.CLOSED) setTimeout(listen, 3000);
  });
}

startCountdown();
listen();
setInterval(drawCountdown, 200);
setInterval(refresh, 5000); // A dead connection raises no error, and the page mustn't look current.
