.guide { width: min(50rem, 100vw - 1.5rem); max-width: none; background: var(--paper-margin) }

header { display: flex; align-items: center; justify-content: space-between }
h2 { margin: 0; font-size: 1.5rem }
h3 { margin: 0; font-size: 1.0625rem }
p { margin: 0.25rem 0 0.5rem; color: var(--pencil) }

.lessons {
  display: grid;
  grid-template-columns: repeat(auto-fit, minmax(min(19rem, 100%), 1fr));
  gap: 1.25rem 1.75rem;
}

ul {
  margin: 0;
  padding: 0.375rem 0.75rem;
  border: 1px solid var(--rule);
  border-radius: 0.5rem;
  background: var(--paper);
}

li { display: flex; justify-content: space-between; gap: 1rem; margin: 0; line-height: 1.625rem }
samp { color: var(--answer); font: inherit; white-space: nowrap }
.uncounted samp { color: var(--pencil) }
