.layer {
  position: absolute;
  inset: 0;
  width: 100%;
  height: 100%;
  stroke-linecap: round;
  stroke-linejoin: round;
  pointer-events: none;
}
