.title { display: flex; align-items: center; gap: 0.6rem; color: #6b6150 }
.title input {
  flex: 1;
  min-width: 0;
  border-color: #9a8f78;
  background: #fff6;
  color: #27437d;
  font: italic 1.1rem Georgia, serif;
  scroll-margin-bottom: 7rem;
}
.refused { color: #bd2a1b; font-weight: 700 }
.items { outline: none }
.link { color: inherit; font: inherit; text-decoration: underline }
