/* The turntable is wider than the stage, and runs on under the controls. */
#stage {
  position: absolute;
  inset: 0;
  width: 100%;
  height: 100%;
  overflow: visible;
  user-select: none;
  -webkit-user-select: none;
}

.shadows { opacity: 0.35; stroke: black; stroke-width: 14; stroke-linejoin: round; translate: 9px 14px }
