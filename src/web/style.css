:root { color-scheme: dark; font-family: system-ui, sans-serif; }
body { margin: 0; background: #12161d; color: #f2f4f8; }
main { padding: 2vw 3vw; }
h1, h2, p { margin: 0 0 0.4em; }
h2 { margin-top: 1.2em; color: #aab3c2; font-size: 1.1rem; }
a { color: #9cc7ff; }

/* The headline has to be read from across the chamber. */
header { display: flex; flex-wrap: wrap; gap: 1vw 5vw; align-items: center;
  justify-content: space-between; padding: 2vw 3vw; border-radius: 1vw; background: #2a3240; }
header h1 { margin: 0; font-size: max(1.6rem, 4.5vw); }
header p { margin: 0; font-size: max(1rem, 2.2vw); }
header strong, #countdown { font-size: max(2.5rem, 8vw); font-weight: 700;
  font-variant-numeric: tabular-nums; }
#calling { flex-basis: 100%; font-weight: 700; }
header.sitting { background: #14532d; }
header.bell { background: #f5b301; color: #1a1400; }
header.suspended { background: #991b1b; }

#offline, #refused { position: sticky; top: 0; padding: 0.6em; background: #fff; color: #991b1b;
  font-size: max(1.2rem, 2.5vw); font-weight: 700; text-align: center; z-index: 1; }

/* On the clerk's page it names members, and however many there are, it mustn't hide the controls. */
#refused { max-height: 25vh; overflow-y: auto; }

ul { columns: 13em; margin: 0; padding: 0; list-style: none; line-height: 1.5; }
ul.wide { columns: 1; }
.warning { margin-top: 1em; color: #f5b301; }
li { break-inside: avoid; overflow-wrap: anywhere; }

form { display: grid; gap: 1em; max-width: 20em; margin: 15vh auto; }
label { display: grid; gap: 0.3em; }
input, button { padding: 0.5em; font: inherit; }

nav { float: left; display: flex; gap: 1em; margin: 0.3em 3vw 0; font-size: 0.8rem; }
#log-out { justify-content: end; max-width: none; margin: 0.5em 3vw 0; font-size: 0.8rem; }
#log-out button { padding: 0.2em 0.6em; }

/* The clerk's controls are beside the list, so they stay in sight and never push it down. */
#desk { display: grid; gap: 1em 3em; align-items: start; }
@media (min-width: 60em) {
  #desk { grid-template-columns: 22em 1fr; }
  #controls { position: sticky; top: 0; max-height: 100vh; overflow-y: auto; }
}
#controls { box-sizing: border-box; padding: 0 0.3em 4em; overflow-anchor: none; }
#controls header { gap: 0.3em 1em; padding: 1em; }
#controls header h1 { flex-basis: 100%; font-size: 1.6rem; }
#controls header p { font-size: 1rem; }
#controls header strong, #controls header #countdown { font-size: 2.5rem; }

#members { columns: auto; }
#members li { display: flex; flex-wrap: wrap; gap: 0.3em 0.8em; align-items: center; padding: 0.3em;
  border-bottom: 1px solid #2a3240; }
#members li > * { flex: 0 0 6.5em; }
#members li > :first-child { flex: 1 1 10em; }
#members b { color: #6ee7a0; }
#members small { color: #aab3c2; }
#members button { padding: 0.3em; }

/* A gap is as large as the "Undo" that may take its place, even if that wraps to a line of its own. */
#members button, #members .gap { min-height: 2.5em; }

#controls section { display: flex; flex-wrap: wrap; gap: 0 0.8em; align-items: center; }
#controls h2 { flex-basis: 100%; }
#if-closed { flex: 1 1 60%; }
#cancel { margin-top: 0.8em; }

#figures { grid-template-columns: 1fr 7em; gap: 0.4em; align-items: center; max-width: none; margin: 0; }
#figures input { min-width: 0; padding: 0.3em; }
#figures h2, #save, #saved { grid-column: 1 / -1; }

/* It's seen from anywhere in the list, and moves nothing. */
#failed-press { position: sticky; bottom: 0; margin: 0; background: #fff; color: #991b1b; font-weight: 700; }
#failed-press:not(:empty) { padding: 0.8em 3vw; }
