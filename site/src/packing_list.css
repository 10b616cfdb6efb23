.clipboard {
  grid-area: desk;
  position: relative;
  display: flex;
  flex-direction: column;
  gap: 0.4rem;
  margin: 1rem 1.25rem 1.25rem;
  padding: 1.5rem 1rem 1rem;
  border: 0.5rem solid #7a5634;
  border-radius: 0.8rem;
  background: var(--paper);
  box-shadow: inset 0 0 0.4rem #0005, 0 0.5rem 1.5rem #0008;
  color: var(--ink);
}

/* This is the clip. */
.clipboard::before {
  content: "";
  position: absolute;
  inset: -1rem 33% auto;
  height: 1.7rem;
  border-radius: 0.7rem 0.7rem 0.2rem 0.2rem;
  background:
    radial-gradient(circle at 50% 35%, #22272b 0.25rem, #0000 0.3rem),
    linear-gradient(#e6eaee, #8b949c);
  box-shadow: 0 0.15rem 0.25rem #0007;
}

p, h2, ul { margin: 0 }
h2 { font-size: 1.9rem; line-height: 1; overflow-wrap: anywhere }

/* A player's title reads just as it was typed. */
h2.own { text-transform: none; white-space: pre-wrap }

.particulars, .name { font-family: ui-monospace, "Liberation Mono", monospace }
.particulars {
  display: flex;
  flex-wrap: wrap;
  justify-content: space-between;
  column-gap: 0.5rem;
  color: #6b6150;
  font-size: 0.8rem;
}
.note { color: #27437d; font: italic 1rem/1.3 Georgia, serif }
.share { flex: none; align-self: start; border: 1px solid #9a8f78; background: none }

ul { flex: 1; padding: 0; overflow-y: auto; border-top: 2px solid }
li {
  display: flex;
  align-items: center;
  gap: 0.6rem;
  padding: 0.3rem 0.4rem;
  border-bottom: 1px solid #d9cfb7;
}
li.selected { background: #f5c02e55 }
.picture { flex: none; width: 1.9rem; height: 1.9rem }
.picture :global(text) { display: none }
.name { flex: 1; font-size: 0.95rem }

.stamp {
  padding: 0 0.4em;
  border: 2px solid;
  border-radius: 0.25em;
  color: #1b7043;
  font: 700 0.8rem/1.4 var(--font-heading);
  letter-spacing: 0.06em;
  text-transform: uppercase;
  white-space: nowrap;
}
.stamp.fault { color: #bd2a1b; rotate: -3deg }
.stamp.steady { border-color: transparent; color: #6b6150 }

.title { display: flex; align-items: center; gap: 0.6rem; color: #6b6150 }
.title input {
  flex: 1;
  min-width: 0;
  border-color: #9a8f78;
  background: #fff6;
  color: #27437d;
  font: italic 1.1rem Georgia, serif;
  scroll-margin-bottom: 7rem;
}
.refused { color: #bd2a1b; font-weight: 700 }
.bench ul { outline: none }

/* A stamp goes under its name here, to leave room for the buttons. */
.bench li {
  display: grid;
  grid-template: auto auto / auto minmax(0, 1fr) auto auto;
  gap: 0;
  padding: 0.15rem 0 0.2rem 0.3rem;
}
.bench li > * { grid-row: 1 / 3 }
.bench .picture { margin-right: 0.5rem }
.bench .name { grid-area: 1 / 2; line-height: 1.2 }
.bench .stamp { grid-area: 2 / 2; justify-self: start; border-width: 1px; font-size: 0.7rem }
.bench .steady { padding: 0 }
.note button { color: inherit; font: inherit; text-decoration: underline }

aside { padding: 0.5rem; border-radius: 0.4rem; background: #0000000c }

.best { display: flex; align-items: baseline; gap: 0.5rem; font-size: 0.9rem; font-weight: 700 }
.best button { margin-left: auto; color: #27437d }

footer { display: grid; gap: 0.4rem }
.actions { display: flex; gap: 0.5rem }
.actions button {
  flex: 1;
  height: 3rem;
  font: 700 1.3rem var(--font-heading);
  text-transform: uppercase;
}
.actions button:not(.primary:enabled) { border: 1px solid #9a8f78; background: none }

/* The verdict has room for two lines, so that nothing moves when it changes during a drag. */
.verdict {
  align-content: center;
  min-height: 2.6em;
  font-size: 0.9rem;
  line-height: 1.3;
  text-align: center;
  text-wrap: balance;
}

@media (max-height: 48rem) {
  li { padding-block: 0.1rem }
  .picture { width: 1.5rem; height: 1.5rem }
}

@media (max-height: 38rem) and (min-width: 56rem) { aside { display: none } }

/* With no room left for the list to scroll in, the whole sheet scrolls under its verdict. */
@media (max-height: 33rem) and (min-width: 35rem),
  (35rem <= width <= 56rem) and (orientation: landscape) {
  .clipboard {
    margin: 0 0.5rem 0.5rem;
    padding: 0.5rem 0.5rem 0;
    border-width: 0.3rem;
    overflow-y: auto;
  }
  .clipboard::before { content: none }
  h2 { font-size: 1.4rem }
  .particulars, .stamp { font-size: 0.7rem }
  .note, .name { font-size: 0.85rem }
  ul { flex: none }
  button { scroll-margin-bottom: 7rem }

  footer {
    position: sticky;
    bottom: 0;
    margin-top: auto;
    padding-block: 0.3rem 0.4rem;
    border-top: 1px solid #9a8f78;
    background: var(--paper);
  }
  .actions button { height: 2.75rem; padding-inline: 0.25rem; font-size: 1.1rem }
}

@media (max-width: 56rem) and (height > 33rem) and (orientation: portrait), (width < 35rem) {
  .clipboard { margin: 1.25rem 0.75rem 7.5rem }
  ul, aside, .best { order: 1; margin-top: 0.5rem }

  /* The clipboard is below the fold here, so a button that can be pressed comes up to the thumb,
     with its verdict. */
  footer:has(:enabled) {
    position: fixed;
    inset: auto 0 0;
    z-index: 2;
    padding: 0.5rem 0.75rem;
    background: var(--paper);
    box-shadow: 0 0 1rem #000a;
  }

  /* Wrap it shares a row with its verdict, so that the bar stays clear of the tools. */
  footer:has(:enabled:only-child) { grid-template-columns: 1fr 1fr }
}
