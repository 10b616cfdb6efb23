textarea {
  height: min(10rem, 40dvh);
  font-family: ui-monospace, "Liberation Mono", monospace;
  word-break: break-all;
}
