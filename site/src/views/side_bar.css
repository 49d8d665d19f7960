aside {
  grid-area: side;
  display: flex;
  flex-direction: column;
  min-height: 0;
  border: 1px solid #ffffff18;
  border-radius: 12px;
  background: var(--panel);
}
