.line {
  display: grid;
  grid-template-columns: var(--gutter) minmax(0, 1fr) var(--margin);
  min-height: var(--line);
  margin: 0;
  box-shadow: inset 0 -1px color-mix(in srgb, var(--rule) 55%, transparent);
  transition: background-color 120ms;
}

.line-number {
  padding-right: var(--edge);
  color: var(--pencil);
  font-size: 0.6875rem;
  font-variant-numeric: tabular-nums;
  text-align: right;
  white-space: nowrap;
}

.words {
  position: relative;
  margin-right: var(--edge);
  white-space: pre-wrap;
  overflow-wrap: break-word;
  text-wrap: wrap;
}

/* A bold font is wider than the textarea's, so weight comes from a stroke. */
[data-role=heading] { -webkit-text-stroke: 0.045em }
[data-role=label] { color: var(--name); -webkit-text-stroke: 0.02em }
[data-role=total] { color: var(--answer); -webkit-text-stroke: 0.03em }
[data-role=name] { color: var(--name) }
[data-role=amount] { color: var(--amount) }
[data-role=operator] { color: var(--operator) }
[data-role=comment] { color: var(--pencil) }
[data-role=uncounted] { color: var(--operator) }

.line:has([data-role=heading]) { box-shadow: inset 0 -1px color-mix(in srgb, var(--ink) 35%, transparent) }

/* An answer never makes its row taller, which would put the lines out of step with the textarea. */
.margin { position: relative }

.margin button {
  position: absolute;
  inset: 0;
  display: flex;
  align-items: baseline;
  justify-content: end;
  gap: 0.5rem;
  width: 100%;
  height: 100%;
  min-height: 0;
  padding: 0 var(--edge);
  border-radius: 0;
  background: none;
  font: inherit;
  white-space: nowrap;
  outline-offset: -2px;
  cursor: pointer;
}

.result { overflow: hidden; text-overflow: ellipsis }
.figure { color: var(--answer); font-variant-numeric: tabular-nums }
.trouble { color: var(--pencil); font-size: 0.8125rem; font-style: italic }
.broken { color: var(--problem) }
.skips { color: var(--operator); font-size: 0.75rem; line-height: 1 }
.sums .figure { font-weight: 700 }
.uncounted .figure { color: var(--pencil); font-weight: 400 }

/* A range shrinks to fit, and then wraps between its ends into two small lines within its row.
   --whole counts its characters, and --half those of its longer end. */
.figure.range {
  --room: calc(var(--margin) - 2 * var(--edge) - var(--beside, 0rem));
  --fit: calc(var(--room) / 0.64);

  align-self: start;
  align-content: center;
  height: var(--line);
  font-size: max(min(0.75rem, var(--fit) / var(--half)), min(var(--largest, 1em), var(--fit) / var(--whole)));
  line-height: calc(var(--line) / 2);
  text-align: right;
  white-space: normal;
}

.range span { white-space: nowrap }
.skips + .range { --beside: 5.5rem }
.skips:has(+ .range) { line-height: var(--line) }

.sums .margin {
  background: linear-gradient(var(--answer) 0 0) right var(--edge) top / 5.5rem 1px no-repeat;
}

/* These are for while an answer is pointed at. */
[data-part=answer] { background: color-mix(in srgb, var(--answer) 13%, transparent) }
[data-part=source] { background: color-mix(in srgb, var(--highlighter) 42%, transparent) }
[data-part=indirect_source] { background: color-mix(in srgb, var(--highlighter) 18%, transparent) }
[data-part=left_out] .figure { color: var(--pencil); text-decoration: line-through }
/* Pencil alone would be hard to read on a line that's lit. */
.uncounted:is([data-part=answer], [data-part$=source]) .figure {
  color: light-dark(color-mix(in srgb, var(--pencil) 80%, var(--ink)), color-mix(in srgb, var(--pencil) 45%, var(--ink)));
}

[data-role=ignored] { transition: opacity 120ms }
:is([data-part=answer], [data-part$=source]) [data-role=ignored] { opacity: 0.3 }

.threaded .margin::before {
  content: "";
  position: absolute;
  top: calc(var(--line) / 2);
  left: -0.5px;
  width: 2px;
  height: 100%;
  background: var(--thread);
}

.threaded[data-part=answer] .margin::before { content: none }

.threaded:is([data-part=answer], [data-part$=source]) .margin::after {
  content: "";
  position: absolute;
  top: calc(var(--line) / 2 - 5px);
  left: -4.5px;
  width: 10px;
  height: 10px;
  border: 2px solid var(--thread);
  border-radius: 50%;
  background: var(--thread);
}

.threaded[data-part=indirect_source] .margin::after { background: var(--paper) }
.threaded[data-part=answer] .margin::after { border-color: var(--answer); background: var(--answer) }

@media (max-width: 40rem) {
  .figure { font-size: 0.9375rem }
  .figure.long { font-size: 0.75rem }
  .figure.range { --largest: 0.9375rem }
  .margin button { gap: 0.25rem }

  /* There's only room for a sign here, and a tap shows the rest. */
  .skips { font-size: 0 }
  .skips + .range { --beside: 0.75rem }
  .skips::before { content: "*"; font-size: 1rem }
}
