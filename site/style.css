@import "stet/look";

@palette { color: #f5c02e; gray: neutral }

/* Each view's own styles are in the .css file beside it. */
:root {
  --concrete: #23282d;
  --hazard: #f5c02e;
  --film: #b5efff;
  --good: #4fd68c;
  --bad: #ff5d4d;
  --paper: #f6f0e1;
  --ink: #2a2620;
  --font-heading: "Avenir Next Condensed", "Bahnschrift Condensed", "Arial Narrow",
    "Liberation Sans Narrow", sans-serif-condensed, sans-serif;
}

body { background: var(--concrete) }

h1, h2 {
  font-family: var(--font-heading);
  font-weight: 700;
  letter-spacing: 0.02em;
  text-transform: uppercase;
}

button.primary:enabled { border-color: #b88c10; background: var(--hazard); color: var(--ink) }

/* A question quotes a player's title. */
.confirm h2 { overflow-wrap: anywhere; text-transform: none }

/* Toasts stay clear of the buttons at the top and the foot of the screen. */
.toasts { --toasts-inset: 3.75rem auto auto 1rem }

/* The warning about saves has a Dismiss button of its own. */
.toast[data-kind="warning"] .toast-dismiss { display: none }
