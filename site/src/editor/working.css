.working {
  position: sticky;
  z-index: 2;
  bottom: 0;
  display: flex;
  align-items: center;
  gap: 0.875rem;
  min-height: 4rem;
  padding: 0.5rem 1rem;
  border-top: 1px solid var(--rule);
  background: var(--paper-margin);
}

.working > div { flex: 1; min-width: 0; max-height: 25dvh; overflow-y: auto }

.place {
  flex: none;
  padding: 0.125rem 0.625rem;
  border-radius: 1rem;
  background: color-mix(in srgb, var(--highlighter) 45%, transparent);
  font-size: 0.75rem;
  font-variant-numeric: tabular-nums;
}

p { margin: 0; overflow-wrap: anywhere }
.reading { font-size: 1rem; font-weight: 600 }
.account { color: var(--pencil); font-size: 0.8125rem }
.problem { color: var(--problem) }

@media print {
  .working { display: none }
}
