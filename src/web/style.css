:root { color-scheme: dark; font-family: system-ui, sans-serif; }
body { margin: 0; background: #12161d; color: #f2f4f8; }
main { padding: 2vw 3vw; }
h1, h2, p { margin: 0 0 0.4em; }
h2 { margin-top: 1.2em; color: #aab3c2; font-size: 1.1rem; }
a { color: #9cc7ff; }

/* The headline has to be read from across the chamber. */
header { display: flex; flex-wrap: wrap; gap: 1vw 5vw; align-items: center;
  justify-content: space-between; padding: 2vw 3vw; border-radius: 1vw; background: #2a3240; }
header h1 { margin: 0; font-size: max(1.6rem, 4.5vw); }
header p { margin: 0; font-size: max(1rem, 2.2vw); }
header strong, #countdown { font-size: max(2.5rem, 8vw); font-weight: 700;
  font-variant-numeric: tabular-nums; }
header.sitting { background: #14532d; }
header.bell { background: #f5b301; color: #1a1400; }
header.suspended { background: #991b1b; }

#offline, #refused { position: sticky; top: 0; padding: 0.6em; background: #fff; color: #991b1b;
  font-size: max(1.2rem, 2.5vw); font-weight: 700; text-align: center; }

ul { columns: 13em; margin: 0; padding: 0; list-style: none; line-height: 1.5; }
ul.wide { columns: 1; }
.warning { margin-top: 1em; color: #f5b301; }
li { break-inside: avoid; overflow-wrap: anywhere; }

form { display: grid; gap: 1em; max-width: 20em; margin: 15vh auto; }
label { display: grid; gap: 0.3em; }
input, button { padding: 0.5em; font: inherit; }

#log-out { justify-content: end; max-width: none; margin: 0.5em 3vw 0; font-size: 0.8rem; }
#log-out button { padding: 0.2em 0.6em; }
