.clipboard {
  grid-area: desk;
  position: relative;
  display: flex;
  flex-direction: column;
  gap: 0.4rem;
  margin: 1rem 1.25rem 1.25rem;
  padding: 1.5rem 1rem 1rem;
  border: 0.5rem solid #7a5634;
  border-radius: 0.8rem;
  background: var(--paper);
  box-shadow: inset 0 0 0.4rem #0005, 0 0.5rem 1.5rem #0008;
  color: var(--ink);
}

/* This is the clip. */
.clipboard::before {
  content: "";
  position: absolute;
  inset: -1rem 33% auto;
  height: 1.7rem;
  border-radius: 0.7rem 0.7rem 0.2rem 0.2rem;
  background:
    radial-gradient(circle at 50% 35%, #22272b 0.25rem, #0000 0.3rem),
    linear-gradient(#e6eaee, #8b949c);
  box-shadow: 0 0.15rem 0.25rem #0007;
}

p, h2, ul { margin: 0 }
h2 { font-size: 1.9rem; line-height: 1; overflow-wrap: anywhere }

/* A player's title reads just as it was typed. */
h2.own { text-transform: none; white-space: pre-wrap }

.particulars, .name { font-family: ui-monospace, "Liberation Mono", monospace }
.particulars {
  display: flex;
  flex-wrap: wrap;
  justify-content: space-between;
  column-gap: 0.5rem;
  color: #6b6150;
  font-size: 0.8rem;
}
.note { color: #27437d; font: italic 1rem/1.3 Georgia, serif }

ul { flex: 1; padding: 0; overflow-y: auto; border-top: 2px solid }
li {
  display: flex;
  align-items: center;
  gap: 0.6rem;
  padding: 0.3rem 0.4rem;
  border-bottom: 1px solid #d9cfb7;
}
li.selected { background: #f5c02e55 }
.picture { flex: none; width: 1.9rem; height: 1.9rem }
.picture :global(text) { display: none }
.name { flex: 1; font-size: 0.95rem }

.stamp {
  padding: 0 0.4em;
  border: 2px solid;
  border-radius: 0.25em;
  color: #1b7043;
  font: 700 0.8rem/1.4 var(--font-heading);
  letter-spacing: 0.06em;
  text-transform: uppercase;
  white-space: nowrap;
}
.stamp.fault { color: #bd2a1b; rotate: -3deg }
.stamp.steady { border-color: transparent; color: #6b6150 }

/* A stamp goes under its name here, to leave room for the buttons. */
.with-buttons li {
  display: grid;
  grid-template: auto auto / auto minmax(0, 1fr) auto auto;
  gap: 0;
  padding: 0.15rem 0 0.2rem 0.3rem;
}
.with-buttons li > :global(*) { grid-row: 1 / 3 }
.with-buttons .picture { margin-right: 0.5rem }
.with-buttons .name { grid-area: 1 / 2; line-height: 1.2 }
.with-buttons .stamp { grid-area: 2 / 2; justify-self: start; border-width: 1px; font-size: 0.7rem }
.with-buttons .steady { padding: 0 }

footer { display: grid; gap: 0.4rem }
.actions { display: flex; gap: 0.5rem }
.actions :global(button) {
  flex: 1;
  height: 3rem;
  font: 700 1.3rem var(--font-heading);
  text-transform: uppercase;
}
.actions :global(button:not(.primary:enabled)) { border: 1px solid #9a8f78; background: none }

/* The verdict has room for two lines, so that nothing moves when it changes during a drag. */
footer :global(.verdict) {
  align-content: center;
  margin: 0;
  min-height: 2.6em;
  font-size: 0.9rem;
  line-height: 1.3;
  text-align: center;
  text-wrap: balance;
}

@media (max-height: 48rem) {
  li { padding-block: 0.1rem }
  .picture { width: 1.5rem; height: 1.5rem }
}

/* With no room left for the list to scroll in, the whole sheet scrolls under its verdict. This is
   app.css's condition for a sideways phone, and must agree with it. */
@media (max-height: 33rem) and (min-width: 35rem),
  (35rem <= width <= 56rem) and (orientation: landscape) {
  .clipboard {
    margin: 0 0.5rem 0.5rem;
    padding: 0.5rem 0.5rem 0;
    border-width: 0.3rem;
    overflow-y: auto;
  }
  .clipboard::before { content: none }
  h2 { font-size: 1.4rem }
  .particulars, .stamp { font-size: 0.7rem }
  .note, .name { font-size: 0.85rem }
  ul { flex: none }
  .clipboard :global(button:not(dialog *)) { scroll-margin-bottom: 7rem }

  footer {
    position: sticky;
    bottom: 0;
    margin-top: auto;
    padding-block: 0.3rem 0.4rem;
    border-top: 1px solid #9a8f78;
    background: var(--paper);
  }
  .actions :global(button) { height: 2.75rem; padding-inline: 0.25rem; font-size: 1.1rem }
}

/* This is app.css's condition for an upright phone, and must agree with it. */
@media (max-width: 56rem) and (height > 33rem) and (orientation: portrait), (width < 35rem) {
  .clipboard { margin: 1.25rem 0.75rem 7.5rem }
  ul, .clipboard > :global(:is(aside, .best)) { order: 1; margin-top: 0.5rem }

  /* The clipboard is below the fold here, so a button that can be pressed comes up to the thumb,
     with its verdict. */
  footer:has(:global(:enabled)) {
    position: fixed;
    inset: auto 0 0;
    z-index: 2;
    padding: 0.5rem 0.75rem;
    background: var(--paper);
    box-shadow: 0 0 1rem #000a;
  }

  /* Wrap it shares a row with its verdict, so that the bar stays clear of the tools. */
  footer:has(:global(:enabled:only-child)) { grid-template-columns: 1fr 1fr }
}
