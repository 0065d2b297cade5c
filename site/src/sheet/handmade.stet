// Decides which lines a total that was written by hand already contains.
import unicode
import ../amounts/measure { Sort }
import ../amounts/number { Number }
import ../amounts/quantity { Quantity }
import ../reading/formula { Formula }
import ../reading/lines { Line }
import ./answer { Answer }
import ./contents { Contents }
import ./sheet { Row }
import ./totals { Entry, Sum }

// Whether it takes in each line of its range that's in its units and isn't built on a total, in
// such a way that a line which adds to it is a cost. It needn't if it has the label of an earlier
// total, since it may be that one over again.
pub spec fn covers_its_costs(
  contents: Contents,
  sort: Sort,
  line: Line,
  above: [Row],
  first_line: Size,
) -> Bool {
  (not line.subject.is_empty() and any row in above {
    row.line.subject == line.subject and row.outcome is :answered(_)
  }) or covers_costs_from(contents, sort, above, first_line)
}

spec fn covers_costs_from(contents: Contents, sort: Sort, above: [Row], first_line: Size) -> Bool {
  every number in first_line..above.size {
    if is_plain_cost(above[number], sort) {
      contents.totaled.has(number) and contents.form != :reworked
    }
  }
}

spec fn is_plain_cost(row: Row, sort: Sort) -> Bool {
  row.outcome is :answered(cost)
    and cost.quantity.measure.sort() == sort
    and not cost.derivation().builds_on(sort)
}

// It contains the lines above it, as any total does. With no lines of its own, it either repeats
// what's been totaled already or begins a bill.
pub fn handmade_contents(line: Line, answer: Answer, above: [Row], first_line: Size) -> Contents {
  spec sort = answer.quantity.measure.sort()
  claim answer.derivation().builds_on(sort)
    or covers_its_costs(result, sort, line, above, first_line)
  claim if line.is_total_of_names and first_line == above.size {
    every named: Size {
      if answer.derivation().replaces(named) { result.holds(named) }
    }
  }

  var own = answer.makeup.contents_for(answer.quantity.measure)
  if line.content is :calculation(formula) and adds_only_amounts(formula, above) {
    own.summed = own.named
  }

  if not own.totaled.is_empty() { return own }

  as_cost = Contents { ..own, totaled: Set.of([above.size]) }
  if line.is_total_of_names and first_line == above.size { return as_cost }

  found = Handmade(line.subject, answer.quantity, above).contents(first_line) catch doubt {
    return contents_in_doubt(doubt, above, first_line)
  }

  found else as_cost
}

// Whether it's a sum of names. "sofa + tax" is another way to write "sofa + 8%".
fn adds_only_amounts(formula: Formula, above: [Row]) -> Bool {
  formula.is_sum_of_names() and not formula.named_lines().any(line => {
    above[line].outcome is :answered(named) and named.quantity.is_percentage()
  })
}

// What a total stands for turns on this line, which has no answer.
data Doubt { line: Size }

// A later total only has to know whether it could stand for any line in that total's range, so
// this goes back just as far as the last line with a calculation, or to `first_line`.
fn contents_in_doubt(doubt: Doubt, above: [Row], first_line: Size) -> Contents {
  claim every line in first_line..above.size {
    above[line].outcome is :blank or result.totaled.has(line)
  }

  last = above.find_last_where(row => row.outcome is not :blank) else first_line
  var totaled: Set<Size> = Set.of([above.size])
  for line in min(first_line, last)..above.size {
    if above[line].outcome is not :blank { totaled.add(line) }
  }

  Contents { totaled, doubt: doubt.line }
}

type Handmade { subject: Str, amount: read Quantity, above: [Row], section_start: Size }

fn Handmade.new(subject: Str, amount: Quantity, above: [Row]) -> Handmade {
  heading = above.find_last_where(row => row.line.content == :heading)
  Handmade { subject, amount, above, section_start: heading.map(line => line + 1) else 0 }
}

// Other sections are tried last, so that a broken line there matters as seldom as it can.
fn Handmade.contents(self, first_line: Size) -> Contents? {
  @as_repeat_by_subject()
    else @as_total_from(first_line)
    else @as_rest_of_last_costs()
    else @as_repeat_by_amount()
    else @as_repeat_of_section()
    else @as_repeat_of_all_sections()
}

fn Handmade.as_repeat_by_subject(self) -> Contents? {
  if @subject.is_empty() { return none }

  for line in reverse @section_start..@above.size {
    if @may_share_subject(@above[line]) and @entry(line) is some(same) and @equals(same.quantity) {
      return same.contents.by_name(line)
    }
  }

  none
}

// A line with no answer may not have been told to be a total yet.
fn Handmade.may_share_subject(self, row: Row) -> Bool {
  row.line.subject == @subject
    or (row.lacks_answer()
      and not row.is_total()
      and unicode.lower(row.line.text).contains("total"))
}

fn Handmade.as_total_from(self, first_line: Size) -> Contents? {
  spec sort = @amount.measure.sort()
  claim if succeeds {
    covers_costs_from(result else Contents {}, sort, @above, first_line)
  }

  var contents = Contents { form: :reworked }
  for line in first_line..@above.size {
    invariant every done in first_line..line {
      if is_plain_cost(@above[done], sort) { contents.totaled.has(done) }
    }

    part = @entry(line) else continue
    if not part.restates_lines_from(@section_start) { contents.count(part.line, part.contents) }
  }

  if contents.totaled.is_empty() { none } else { contents }
}

// Several totals in a row can share out the costs above them. One that has them all to itself is
// their total over again, so a line that adds to it can be counted in their place.
fn Handmade.as_rest_of_last_costs(self) -> Contents? {
  var rest = @amount.size, contents = Contents { form: :same }, taken = Set<Size>()
  for line in reverse @section_start..@above.size {
    entry = @entry(line) else continue
    if @is_total(line) and not contents.totaled.is_empty() { break }
    if @above[line].is_total() and not @above[line].line.subject.is_empty() { break }

    restates = entry.restates_lines_from(@section_start)
    if @above[line].line.is_called_total and not (restates and entry.contents.form == :same) {
      rest = rest.plus(entry.quantity.size)
      contents.form = :reworked
    } else if not restates and not taken.has(line) {
      taken.add_all(entry.discounts_taken)
      if contents.holds(line) { continue }
      rest = rest.plus(entry.quantity.size.negated())
      contents.count(line, entry.contents)
    }
  }

  if rest.to_int() == 0 and not contents.totaled.is_empty() { contents } else { none }
}

// It matches the last total, or the section so far, and no total of something else explains that.
fn Handmade.as_repeat_by_amount(self) -> Contents? {
  totals = @entries_between(@section_start, @above.size).filter(entry => @is_total(entry.line))
  has_rival =
    totals.any(total => @equals(total.quantity) and not @above[total.line].line.subject.is_empty())
  if has_rival and not @subject.is_empty() { return none }

  if totals.last() is some(last) and @equals(last.quantity) {
    return last.contents.by_name(last.line)
  }

  so_far = try @total_between(@section_start, @above.size)
  if @equals(so_far.quantity) { so_far.contents } else { none }
}

// It has an earlier section's heading and amount.
fn Handmade.as_repeat_of_section(self) -> Contents? {
  if @subject.is_empty() { return none }

  var end = @section_start
  for line in reverse 0..@section_start {
    if @above[line].line.content != :heading { continue }
    if @above[line].line.subject == @subject
        and @total_between(line + 1, end) is some(section)
        and @equals(section.quantity) {
      return section.contents
    }

    end = line
  }

  none
}

// To match just one earlier section may be chance, as when two days cost the same.
fn Handmade.as_repeat_of_all_sections(self) -> Contents? {
  if @section_start == 0 { return none }

  whole = try @total_between(0, @above.size)
  lines = whole.contents.totaled.keys()
  spans_sections = @above[try lines.min()..try lines.max()].any(row => row.line.content == :heading)
  if spans_sections and @equals(whole.quantity) { whole.contents } else { none }
}

fn Handmade.equals(self, other: Quantity) -> Bool { @amount.size == other.size }

fn Handmade.is_total(self, line: Size) -> Bool {
  @above[line].is_total() or @above[line].line.is_called_total
}

// Only the lines that measure what this total does have a bearing on it. Every line is looked at
// by way of this, which fails if the line isn't settled yet.
fn Handmade.entry(self, line: Size) -> Entry? {
  claim if line < @above.size and is_plain_cost(@above[line], @amount.measure.sort()) {
    fails or (result is some(entry) and entry.line == line and entry.contents.form == :extended)
  }

  // A total that breaks, such as one with nothing to add, isn't a missing amount.
  row = @above[line]
  if row.outcome is :waiting(_) or (row.lacks_answer() and not row.is_total()) {
    fail Doubt { line }
  }

  input = try row.input(line)
  if not input.answer.quantity.measure.belongs_with(@amount.measure) { return none }
  entry = input.entry_for(@amount.measure)
  if entry.contents.doubt is some(cause) { fail Doubt { line: cause } }
  entry
}

fn Handmade.entries_between(self, start: Size, end: Size) -> List<Entry> {
  var entries = List<Entry>()
  for line in start..end { entries.push(@entry(line) else continue) }
  entries
}

// What some lines come to, if there are any. A real total also compares each pair of lines for an
// overlap, which is too slow to do for every total that's written by hand.
fn Handmade.total_between(self, start: Size, end: Size) -> Sum? {
  var size = Number(0), contents = Contents { form: :same }, taken = Set<Size>()
  for entry in reverse @entries_between(start, end) {
    if entry.restates_lines_from(start) or taken.has(entry.line) { continue }
    taken.add_all(entry.discounts_taken)
    if contents.holds(entry.line) { continue }
    size = size.plus(entry.quantity.size)
    contents.count(entry.line, entry.contents)
  }

  if contents.totaled.is_empty() { return none }
  Sum { quantity: Quantity { size, measure: @amount.measure }, contents }
}
