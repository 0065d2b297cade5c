.paper {
  --gutter: 3.25rem;
  --margin: 14rem;
  --edge: 1rem;
  --line: 1.875rem;

  position: relative;
  flex: 1;
  padding-block: var(--edge) 4rem;
  background: linear-gradient(
    to left,
    var(--paper-margin) calc(var(--margin) - 1px),
    var(--margin-rule) 0 var(--margin),
    var(--paper) 0
  );
}

/* The textarea and the lines under it have to wrap at the same places. */
textarea, ol, .ruler {
  font: 400 1.0625rem / var(--line) var(--font-sans);
  font-kerning: none;
  font-variant-ligatures: none;
  letter-spacing: normal;
  tab-size: 4;
}

ol { margin: 0; padding: 0; list-style: none }

textarea {
  position: absolute;
  z-index: 1;
  inset: 0 auto auto var(--gutter);
  width: calc(100% - var(--gutter) - var(--margin));
  height: 100%;
  min-width: 0;
  max-height: none;
  padding: var(--edge) var(--edge) 0 0;
  border: 0;
  border-radius: 0;
  outline: 0;
  box-shadow: none;
  background: none;
  color: transparent;
  caret-color: var(--ink);
  field-sizing: fixed;
  overflow: hidden;
  resize: none;
}

textarea::selection { background: color-mix(in srgb, var(--amount) 22%, transparent); color: transparent }

.ruler {
  position: absolute;
  inset: var(--edge) calc(var(--margin) + var(--edge)) auto var(--gutter);
  white-space: pre-wrap;
  overflow-wrap: break-word;
  visibility: hidden;
}

.suggestion { display: flex; flex: 1; align-items: baseline; gap: 0.75rem; min-width: 14rem }
.suggestion b { flex: 1; color: var(--name); font-weight: 600 }
.suggestion small { color: var(--answer) }

.suggestion::after {
  content: "Tab" / "";
  padding-inline: 0.3rem;
  border: 1px solid;
  border-radius: 0.25rem;
  color: var(--pencil);
  font-size: 0.6875rem;
  visibility: hidden;
}

:global([aria-selected=true]) .suggestion::after { visibility: visible }

@media (max-width: 40rem) {
  .paper { --gutter: 1.875rem; --margin: 7.25rem; --edge: 0.5rem; --line: 1.75rem }
  textarea, ol, .ruler { font-size: 1rem }
}

@media print {
  textarea { display: none }
}
