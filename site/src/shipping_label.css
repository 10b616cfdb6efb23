.shipping-label {
  position: absolute;
  right: 4%;
  bottom: 4%;
  padding: 0.7em 1em;
  border: 0.15em solid;
  outline: 0.4em solid white;
  border-radius: 0.2em;
  background: white;
  box-shadow: 0 0.8em 2em #000a;
  color: var(--ink);
  font: 700 clamp(0.6rem, 2.3vmin, 1.2rem) / 1 var(--font-heading);
  text-align: center;
  rotate: -5deg;
}

.score { margin: 0 }
.score strong { display: block; font-size: 3em }
.shipping-label .stars { font-size: 2.4em }

.barcode {
  height: 1.4em;
  margin-top: 0.3em;
  background:
    repeating-linear-gradient(90deg, #000 0 2px, #0000 0 7px),
    repeating-linear-gradient(90deg, #000 0 3px, #0000 0 11px);
}

/* In bold, a small hollow star all but fills in. */
.stars span { display: inline-block; color: #888; font-weight: 400 }
.stars .earned { color: #eba80c }

@media (prefers-reduced-motion: no-preference) {
  .shipping-label { animation: slap 0.25s ease-in }
  .shipping-label .earned { animation: slap 0.2s 0.35s ease-in backwards }
  .shipping-label .earned:nth-child(2) { animation-delay: 0.55s }
  .shipping-label .earned:nth-child(3) { animation-delay: 0.75s }
}

@keyframes slap { from { opacity: 0; scale: 2.2 } }
