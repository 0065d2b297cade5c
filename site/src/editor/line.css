.line {
  display: grid;
  grid-template-columns: var(--gutter) minmax(0, 1fr) var(--margin);
  min-height: var(--line);
  margin: 0;
}

.line-number {
  padding-right: var(--edge);
  color: var(--pencil);
  font-size: 0.6875rem;
  font-variant-numeric: tabular-nums;
  text-align: right;
  white-space: nowrap;
}

.words {
  position: relative;
  margin-right: var(--edge);
  white-space: pre-wrap;
  overflow-wrap: break-word;
  text-wrap: wrap;
}

/* A bold font is wider than the textarea's, so weight comes from a stroke. */
[data-role=heading] { -webkit-text-stroke: 0.045em }
[data-role=label] { color: var(--name); -webkit-text-stroke: 0.02em }
[data-role=total] { color: var(--answer); -webkit-text-stroke: 0.03em }
[data-role=name] { color: var(--name) }
[data-role=amount] { color: var(--amount) }
[data-role=operator] { color: var(--operator) }
[data-role=comment] { color: var(--pencil) }

.line:has([data-role=heading]) { box-shadow: inset 0 -1px var(--rule) }

.margin { position: relative; padding-inline: var(--edge); text-align: right }
.figure { color: var(--answer); font-variant-numeric: tabular-nums; overflow-wrap: anywhere }
.sums .figure { box-shadow: 0 -1px var(--answer); font-weight: 700 }
