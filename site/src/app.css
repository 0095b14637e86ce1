main {
  display: grid;
  height: 100dvh;
}
