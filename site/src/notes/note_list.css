nav { display: flex; flex-direction: column; gap: 1rem; height: 100% }

.wordmark {
  display: flex;
  align-items: center;
  gap: 0.625rem;
  margin: 0;
  font: 700 1.5rem var(--font-heading);
}

ul { flex: 1; margin: 0; padding: 0; overflow-y: auto; list-style: none }
li { margin: 0 0 0.125rem }

li button {
  display: block;
  width: 100%;
  padding: 0.5rem 0.75rem;
  border-radius: 0.5rem;
  overflow: hidden;
  text-align: start;
  text-overflow: ellipsis;
  white-space: nowrap;
  outline-offset: -2px;
}

li button:hover { background: var(--rule) }
li button[aria-current=true] { background: var(--paper); color: var(--answer); font-weight: 600 }
small { color: var(--pencil) }
