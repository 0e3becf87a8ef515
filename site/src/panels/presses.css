.cover {
  position: fixed;
  inset: auto;
  width: 24px;
  height: 24px;
  margin: 0;
  padding: 0;
  border: 0;
  background: none;
  translate: -50% -50%;
  cursor: pointer;
  touch-action: none;
}
