main {
  display: flex;
  flex-direction: column;
  max-width: 52rem;
  min-height: 100dvh;
  margin-inline: auto;
  background: var(--paper);
  box-shadow: 0 0 0 1px var(--rule), 0 0.5rem 2.5rem rgb(60 45 10 / 10%);
}
