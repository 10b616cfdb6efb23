.share { flex: none; align-self: start; border: 1px solid #9a8f78; background: none }

aside { padding: 0.5rem; border-radius: 0.4rem; background: #0000000c }
@media (max-height: 38rem) and (min-width: 56rem) { aside { display: none } }

.best {
  display: flex;
  align-items: baseline;
  gap: 0.5rem;
  margin: 0;
  font-size: 0.9rem;
  font-weight: 700;
}
.best button { margin-left: auto; color: #27437d }
