.cover {
  position: fixed;
  width: 24px;
  height: 24px;
  translate: -50% -50%;
  cursor: pointer;
  touch-action: none;
}
