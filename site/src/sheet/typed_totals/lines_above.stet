// A typed total, and what it can see of the lines above it.
part of typed_totals

type TypedTotal { subject: Str, amount: read Quantity, above: [Row], section_start: Size }

fn TypedTotal.new(subject: Str, amount: Quantity, above: [Row]) -> TypedTotal {
  TypedTotal { subject, amount, above, section_start: section_start_of(above) }
}

fn section_start_of(rows: [Row]) -> Size {
  rows.find_last_where(row => row.line.content == :heading).map(line => line + 1) else 0
}

// How a typed total treats another line. None goes by a marked line's figure.
type Standing =
  | ordinary
  | aside         // It's marked, and might as well not be there.
  | marked_total  // It's a marked typed total, which keeps its place but could have any figure.

fn standing_of(row: Row) -> Standing {
  // The page's own totals have only the figure of their lines. A line that may yet be a total
  // leaves the same doubt with its mark as without.
  if not row.line.is_uncounted or row.is_total() or row.may_be_total() { return :ordinary }
  if row.line.is_called_total() { :marked_total } else { :aside }
}

// Only the lines that measure what this total does have a bearing on it. This fails if the line
// isn't settled yet.
fn TypedTotal.entry(self, line: Size) -> Entry? {
  claim if line < @above.size and is_plain_cost(@above[line], @amount.measure.sort()) {
    fails or (result is some(entry) and entry.line == line and entry.contents.form == :extended)
  }

  _ = try @answer_on(line)
  entry = (try @above[line].input(line)).entry_for(@amount.measure)
  if entry.contents.doubt is some(cause) { fail Doubt { line: cause } }
  entry
}

fn TypedTotal.entries_between(self, start: Size, end: Size) -> List<Entry> {
  var entries = List<Entry>()
  for line in start..end { entries.push(@entry(line) else continue) }
  entries
}

// This doesn't mind a doubt, since a typed total's amount is its own whatever it stands for.
fn TypedTotal.answer_on(self, line: Size) -> read Answer? {
  row = @above[line]
  if standing_of(row) != :ordinary or not @has_its_units(line) { return none }
  if row.outcome is :answered(answer) { answer } else { none }
}

// Whether a line's answer measures what this total does. This fails if that isn't known yet.
fn TypedTotal.has_its_units(self, line: Size) -> Bool {
  // A total that breaks, such as one with nothing to add, isn't a missing amount.
  row = @above[line]
  if row.outcome is :waiting(_) or (row.lacks_answer() and not row.is_total()) {
    fail Doubt { line }
  }

  row.outcome is :answered(answer) and answer.quantity.measure.belongs_with(@amount.measure)
}

fn TypedTotal.is_total(self, line: Size) -> Bool {
  @above[line].is_total() or @above[line].line.is_called_total()
}

fn TypedTotal.equals(self, other: Quantity) -> Bool { @amount.size == other.size }

fn TypedTotal.mismatch(self, take due: Quantity?) -> Mismatch {
  Mismatch { line: @above.size, typed: @amount, due }
}
