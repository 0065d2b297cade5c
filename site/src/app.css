.desk {
  display: grid;
  grid-template-columns: 15.5rem minmax(0, 52rem);
  justify-content: center;
}

aside { position: sticky; top: 0; height: 100dvh; padding: 0.875rem 1.25rem 1.25rem }

main {
  display: flex;
  flex-direction: column;
  min-height: 100dvh;
  background: var(--paper);
  box-shadow: 0 0 0 1px var(--rule), 0 0.5rem 2.5rem rgb(60 45 10 / 10%);
}

header {
  position: sticky;
  z-index: 2;
  top: 0;
  display: flex;
  align-items: center;
  gap: 0.25rem;
  height: 3.5rem;
  padding-inline: 3.25rem 0.75rem;
  border-bottom: 3px double var(--margin-rule);
  background: var(--paper);
}

h1 {
  flex: 1;
  margin: 0;
  overflow: hidden;
  font-size: 1.375rem;
  text-overflow: ellipsis;
  white-space: nowrap;
}

.drawer { width: 17rem; background: var(--desk) }

@media (width > 60rem) {
  .drawer-button { display: none }
}

@media (width <= 60rem), print {
  .desk { grid-template-columns: minmax(0, 1fr) }
  aside { display: none }
  header { padding-inline: 0.5rem }
}

@media print {
  header { display: none }
}
