// Decides which lines a typed total, such as "truck total: $200", already contains.
import unicode
import ../amounts/measure { Sort }
import ../amounts/number { Number }
import ../amounts/quantity { Quantity }
import ../amounts/range { Range }
import ../reading/formula { Formula }
import ../reading/line { Line, TotalKind }
import ./answer { Answer }
import ./contents { Contents, Mismatch }
import ./running_sum { RunningSum }
import ./sheet { Row }
import ./totals { Entry, Sum, sum_of }

// Whether it takes in each line of its range that's in its units and isn't built on a total, in
// such a way that a line which adds to it is a cost. It needn't if it has the label of an earlier
// total, since it may be that one over again, or if it names the lines that it adds.
pub spec fn covers_its_costs(
  contents: Contents,
  sort: Sort,
  line: Line,
  above: [Row],
  first_line: Size,
) -> Bool {
  repeats_a_label(line.subject, above)
    or (line.content is :calculation(formula) and formula.is_sum_of_names())
    or covers_costs_from(contents, sort, above, first_line)
}

spec fn repeats_a_label(subject: Str, above: [Row]) -> Bool {
  not subject.is_empty() and any row in above {
    row.line.subject == subject
      and row.outcome is :answered(_)
      and (not row.line.is_uncounted or row.line.content is :calculation(:total(_)))
  }
}

spec fn covers_costs_from(contents: Contents, sort: Sort, above: [Row], first_line: Size) -> Bool {
  every number in first_line..above.size {
    if is_plain_cost(above[number], sort) {
      contents.totaled.has(number) and contents.form != :reworked
    }
  }
}

spec fn is_plain_cost(row: Row, sort: Sort) -> Bool {
  row.outcome is :answered(cost)
    and not row.line.is_uncounted
    and cost.quantity.measure.sort() == sort
    and not cost.derivation().builds_on(sort)
}

// `below` is the rest of its row of typed totals, if that's known.
pub fn contents_of_typed_total(
  kind: TotalKind,
  line: Line,
  answer: Answer,
  above: [Row],
  below: [Row],
) -> Contents {
  spec sort = answer.quantity.measure.sort()
  claim if kind is :of_lines(first_line) {
    answer.derivation().builds_on(sort) or covers_its_costs(result, sort, line, above, first_line)
  }

  claim if kind is :of_names | :implied {
    every named: Size {
      if answer.derivation().replaces(named) { result.holds(named) }
    }
  }

  var own = answer.makeup.contents_for(answer.quantity.measure)
  is_sum = line.content is :calculation(formula) and adds_only_amounts(formula, above)
  if is_sum { own.summed = own.named }

  // One that's worked out from another total contains just what that does.
  if not own.totaled.is_empty() { return own }

  total = TypedTotal(line.subject, answer.quantity, above)
  as_cost = Contents { ..own, totaled: Set.of([above.size]) }
  match kind {
    :of_lines(first_line) => total.contents_of_lines(first_line, below, as_cost, is_sum)
    :of_names if not is_sum => total.contents_of_names(below, as_cost)
    :of_names | :implied => as_cost
  }
}

// It contains the lines above it, as any total does. With no lines of its own, it either repeats
// what's been totaled already or begins a bill, and then its contents are those of `as_cost`.
fn TypedTotal.contents_of_lines(
  self,
  first_line: Size,
  below: [Row],
  take as_cost: Contents,
  is_sum: Bool,
) -> Contents {
  found = @contents_in_section(first_line, below) catch doubt {
    return @with_match_in_doubt(doubt, first_line)
  }

  // "subtotal = hire + fuel" needn't be of every line above it.
  if is_sum and found?.mismatch is not none {
    return Contents { totaled: as_cost.named, form: :same }
  }

  // Other sections are tried last, so that a broken line there matters as seldom as it can.
  (found else @as_repeat_of_section() else @as_repeat_of_all_sections() else as_cost) catch doubt {
    contents_in_doubt(doubt, @above, first_line)
  }
}

// A total of names, such as "truck total = rate for 5 days", stands for the costs above it only
// along with other typed totals.
fn TypedTotal.contents_of_names(self, below: [Row], take as_cost: Contents) -> Contents {
  share = @as_one_of_a_row(below) catch doubt { some(@with_match_in_doubt(doubt, @above.size)) }
  Contents { ..share else as_cost, named: as_cost.named }
}

// Whether it's a sum of names. "sofa + tax" is another way to write "sofa + 8%".
fn adds_only_amounts(formula: Formula, above: [Row]) -> Bool {
  formula.is_sum_of_names() and not formula.named_lines().any(line => {
    above[line].outcome is :answered(named) and named.quantity.is_percentage()
  })
}

// How a typed total treats another line. None goes by a marked line's figure.
type Standing =
  | ordinary
  | aside         // It's marked, and might as well not be there.
  | marked_total  // It's a marked typed total, which keeps its place but could have any figure.

fn standing_of(row: Row) -> Standing {
  // The page's own totals have only the figure of their lines. A line that may yet be a total
  // leaves the same doubt with its mark as without.
  if not row.line.is_uncounted or row.is_total() or row.may_be_total() { return :ordinary }
  if row.line.is_called_total() { :marked_total } else { :aside }
}

// What a total stands for turns on this line, which has no answer.
data Doubt { line: Size }

// A later total only has to know whether it could stand for any line in that total's range, so
// this goes back just as far as the last line with a calculation, or to `first_line`.
fn contents_in_doubt(doubt: Doubt, above: [Row], first_line: Size) -> Contents {
  claim every line in first_line..above.size {
    above[line].outcome is :blank
      or standing_of(above[line]) != :ordinary
      or result.totaled.has(line)
  }

  last = above.find_last_where(may_be_covered) else first_line
  var totaled: Set<Size> = Set.of([above.size])
  for line in min(first_line, last)..above.size {
    if may_be_covered(above[line]) { totaled.add(line) }
  }

  Contents { totaled, doubt: doubt.line }
}

fn may_be_covered(row: Row) -> Bool { row.outcome is not :blank and standing_of(row) == :ordinary }

type TypedTotal { subject: Str, amount: read Quantity, above: [Row], section_start: Size }

fn TypedTotal.new(subject: Str, amount: Quantity, above: [Row]) -> TypedTotal {
  TypedTotal { subject, amount, above, section_start: section_start_of(above) }
}

// A doubt in its own section leaves open whether it matches its lines, too.
fn TypedTotal.with_match_in_doubt(self, doubt: Doubt, first_line: Size) -> Contents {
  Contents { ..contents_in_doubt(doubt, @above, first_line), mismatch: @mismatch(none) }
}

fn section_start_of(rows: [Row]) -> Size {
  rows.find_last_where(row => row.line.content == :heading).map(line => line + 1) else 0
}

fn TypedTotal.contents_in_section(self, first_line: Size, below: [Row]) -> Contents? {
  claim if succeeds {
    repeats_a_label(@subject, @above)
      or covers_costs_from(result else Contents {}, @amount.measure.sort(), @above, first_line)
  }

  repeat = @as_repeat_by_subject()
  if repeat is some(same) and same.mismatch is none { return repeat }

  // An earlier total that didn't match isn't held against one that does.
  own = @as_total_from(first_line)
  if own?.is_repeat() == true { return own }
  repeat else own else @as_share_of_last_costs(below) else @as_repeat_by_amount()
}

fn TypedTotal.as_repeat_by_subject(self) -> Contents? {
  if @subject.is_empty() { return none }

  for line in reverse @section_start..@above.size {
    if @may_share_subject(@above[line]) and @entry(line) is some(same) and @equals(same.quantity) {
      return same.contents.by_name(line)
    }
  }

  none
}

// A line with no answer may not have been told to be a total yet.
fn TypedTotal.may_share_subject(self, row: Row) -> Bool {
  row.line.subject == @subject
    or (row.lacks_answer()
      and not row.is_total()
      and unicode.lower(row.line.text).contains("total"))
}

fn TypedTotal.as_total_from(self, first_line: Size) -> Contents? {
  spec sort = @amount.measure.sort()
  claim if succeeds {
    covers_costs_from(result else Contents {}, sort, @above, first_line)
  }

  var parts = List<Entry>(), costs = Set<Size>()
  for line in first_line..@above.size {
    invariant every done in first_line..line {
      if is_plain_cost(@above[done], sort) { costs.has(done) and not parts.is_empty() }
    }

    invariant every later, part in parts {
      part.line < line and every earlier in 0..later { parts[earlier].line < part.line }
    }

    part = @entry(line) else continue
    if part.restates_lines_from(@section_start) or @above[line].line.is_uncounted { continue }
    if part.contents.form == :extended { costs.add(line) }
    parts.push(part)
  }

  if parts.is_empty() { return none }

  // A grand total of earlier sections is one of its lines only if it has no others.
  has_others = parts.any(part => not @above[part.line].is_total())
  own = parts.filter(part => not (has_others and @above[part.line].is_total()))
  due = sum_of(own, first_line, @amount.measure)
  contents = if due is some(sum) and @equals(sum.quantity) {
    sum.contents
  } else {
    all_of(parts).mismatched(due.map(sum => @mismatch(sum.quantity)))
  }

  // It also stands for the lines that others replace, and the discounts that they take away.
  Contents { ..contents, totaled: contents.totaled.union(costs), form: :same }
}

fn all_of(parts: [Entry]) -> Contents {
  var contents = Contents { form: :same }
  for part in parts { contents.count(part.line, part.contents) }
  contents
}

// The last costs above a line, and the typed totals that have come since, from the bottom up.
// `totals` leaves out any that's marked, and `running` is what the costs come to after each.
data LastCosts { costs: Sum, totals: List<Size>, has_marked_total: Bool, running: List<Range> }

fn TypedTotal.last_costs(self) -> LastCosts? {
  var sum = RunningSum(@section_start), totals = List<Size>(), has_marked_total = false
  var running: List<Range> = [sum.size]
  for line in reverse @section_start..@above.size {
    if standing_of(@above[line]) == :marked_total and @has_its_units(line) {
      if not sum.is_empty() { break }
      has_marked_total = true
    }

    if @above[line].line.is_called_total() and sum.is_empty() {
      if @answer_on(line) is not none { totals.push(line) }
      continue
    }

    entry = @entry(line) else continue
    if @is_total(line) and not sum.is_empty() { break }
    if @above[line].is_total() and not @above[line].line.subject.is_empty() { break }
    if sum.add(entry) { running.push(sum.size) }
  }

  LastCosts { costs: try sum.finished(@amount.measure), totals, has_marked_total, running }
}

// Whether they come to `typed` without some run of them, which a marked total could stand for.
fn LastCosts.leave_one_run(self, typed: Range) -> Bool {
  var starts = Set<Range>()
  for sum in @running {
    if starts.has(typed.plus(sum)) { return true }
    starts.add(@costs.quantity.size.plus(sum))
  }

  false
}

// Several totals in a row can share out the costs above them. One that has them all to itself is
// their total over again, so a line that adds to it can be counted in their place.
fn TypedTotal.as_share_of_last_costs(self, below: [Row]) -> Contents? {
  last = try @last_costs()
  if last.totals.is_empty() and @equals(last.costs.quantity) { return last.costs.contents }
  if @lines_shared_out(last, below) is some(lines) { return @share_of(lines) }

  // Failing that, it may be the rest of them if the totals that only repeat another are left out.
  shares = last.totals.filter(total => not @only_repeats(total))
  if @added_to(shares) != last.costs.quantity.size { return none }
  if shares.is_empty() { last.costs.contents } else { @share_of(last.costs) }
}

fn TypedTotal.as_one_of_a_row(self, below: [Row]) -> Contents? {
  previous = try @above.find_last_where(row => place_of(row) != :gap)
  follows_one = place_of(@above[previous]) == :member
  if follows_one and @above[previous].lacks_answer() { fail Doubt { line: previous } }
  if below.is_empty() and not follows_one { return none }

  last = try @last_costs()
  if last.totals.is_empty() and @equals(last.costs.quantity) { return none }
  @share_of(try @lines_shared_out(last, below))
}

// The lines that this total's row comes to, counted from its first as far as this one or further.
fn TypedTotal.lines_shared_out(self, last: LastCosts, below: [Row]) -> Sum? {
  // The first total's own lines may not be the last costs, if there's some other total among them.
  var candidates: List<Sum> = [last.costs]
  if last.totals.last() is some(line) and @answer_on(line) is some(first) {
    contents = first.makeup.contents_for(@amount.measure)
    if contents.mismatch?.due is some(due) { candidates.push(Sum { quantity: due, contents }) }
  }

  var typed = @added_to(last.totals), has_marked_total = last.has_marked_total
  for at, row in below {
    if candidates.any(lines => lines.quantity.size == typed) { break }
    if has_marked_total and last.leave_one_run(typed) { break }
    if place_of(row) == :gap { continue }
    if row.lacks_answer() { fail Doubt { line: @above.size + 1 + at } }
    :answered(next) = row.outcome else continue
    if not next.quantity.measure.belongs_with(@amount.measure) { continue }
    if standing_of(row) == :marked_total {
      has_marked_total = true
    } else {
      typed = typed.plus(next.quantity.size)
    }
  }

  if candidates.first_where(lines => lines.quantity.size == typed) is some(lines) { return lines }
  if has_marked_total and last.leave_one_run(typed) { last.costs } else { none }
}

fn TypedTotal.added_to(self, totals: [Size]) -> Range {
  var size = @amount.size
  for line in totals {
    if @answer_on(line) is some(total) { size = size.plus(total.quantity.size) }
  }

  size
}

// There's no telling which of the lines are its own.
fn TypedTotal.share_of(self, lines: Sum) -> Contents {
  lines.contents.mismatched(@mismatch(lines.quantity))
}

// A typed total passes for a cost until its row turns out to share out the lines above it, or has
// a broken line that might. This is the first such total, if the last of these rows does either.
pub fn first_to_reconsider(rows: [Row]) -> Size? {
  last = rows.size - 1
  if place_of(rows[last]) != :member { return none }

  before = try rows[..last].find_last_where(row => match place_of(row) {
    :member => row.lacks_answer()
    :gap => false
    :boundary => true
  })

  if rows[before].line.content == :heading or rows[before + 1..last].is_empty() { return none }

  if rows[last].outcome is :answered(answer) {
    // A marked total is looked at from below, so that its figure isn't added.
    nothing = Quantity { size: Range(Number(0)), measure: answer.quantity.measure }
    typed = if standing_of(rows[last]) == :marked_total {
      TypedTotal("", nothing, rows)
    } else {
      TypedTotal(rows[last].line.subject, answer.quantity, rows[..last])
    }

    may_end_it = (typed.lines_shared_out(try typed.last_costs(), []) is not none) catch _ { true }

    if not may_end_it { return none }
  }

  section_start = section_start_of(rows)
  for line in before + 1..last {
    if standing_of(rows[line]) != :ordinary { continue }
    input = rows[line].input(line) else continue
    total = input.entry_for(input.answer.quantity.measure)
    is_settled = total.contents.mismatch is not none or not total.contents.summed.is_empty()
    if not is_settled and not total.restates_lines_from(section_start) { return line }
  }

  none
}

// What a line is to a row of typed totals.
type Place =
  | member    // It's one of them, or may be once it has an answer.
  | gap       // It can come between them, and is no part of the row.
  | boundary  // It ends the row.

fn place_of(row: Row) -> Place {
  if row.line.content == :prose { return :gap }

  // A line that asks the page for a total would count the row's first totals, and no amount in a
  // row may depend on what the others stand for.
  if row.line.content is :calculation(formula) and formula.has_total() { return :boundary }

  match standing_of(row) {
    :ordinary => if row.line.is_called_total() or row.lacks_answer() { :member } else { :boundary }
    :marked_total => :member
    :aside => if may_ask_for_a_total(row) { :member } else { :gap }
  }
}

// Such a line would end the row once it's mended, so until then it leaves the row in doubt.
fn may_ask_for_a_total(row: Row) -> Bool {
  row.lacks_answer() and row.line.highlights.any(highlight => highlight.role == :total)
}

// Whether a typed total has no lines of its own, and is some total of this section over again.
fn TypedTotal.only_repeats(self, line: Size) -> Bool {
  total = @entry(line) else return false
  own_start = if @above[line].line.total_kind is some(:of_lines(first)) { first } else { line }
  total.contents.is_repeat()
    and total.restates_lines_from(@section_start)
    and not total.restates_lines_from(own_start)
}

// It matches the last total, or the section so far, and no total of something else explains that.
fn TypedTotal.as_repeat_by_amount(self) -> Contents? {
  totals = @entries_between(@section_start, @above.size).filter(entry => @is_total(entry.line))
  has_rival =
    totals.any(total => @equals(total.quantity) and not @above[total.line].line.subject.is_empty())
  if has_rival and not @subject.is_empty() { return none }

  if totals.last() is some(last) and @equals(last.quantity) {
    return last.contents.by_name(last.line)
  }

  so_far = try @total_between(@section_start, @above.size)
  if @equals(so_far.quantity) { so_far.contents } else { none }
}

// It has an earlier section's heading and amount.
fn TypedTotal.as_repeat_of_section(self) -> Contents? {
  if @subject.is_empty() { return none }

  var end = @section_start
  for line in reverse 0..@section_start {
    if @above[line].line.content != :heading { continue }
    if @above[line].line.subject == @subject
        and @total_between(line + 1, end) is some(section)
        and @equals(section.quantity) {
      return section.contents
    }

    end = line
  }

  none
}

// To match just one earlier section may be chance, as when two days cost the same.
fn TypedTotal.as_repeat_of_all_sections(self) -> Contents? {
  if @section_start == 0 { return none }

  whole = try @total_between(0, @above.size)
  lines = whole.contents.totaled.keys()
  spans_sections = @above[try lines.min()..try lines.max()].any(row => row.line.content == :heading)
  if spans_sections and @equals(whole.quantity) { whole.contents } else { none }
}

fn TypedTotal.equals(self, other: Quantity) -> Bool { @amount.size == other.size }

fn TypedTotal.mismatch(self, take due: Quantity?) -> Mismatch {
  Mismatch { line: @above.size, typed: @amount, due }
}

fn TypedTotal.is_total(self, line: Size) -> Bool {
  @above[line].is_total() or @above[line].line.is_called_total()
}

// Only the lines that measure what this total does have a bearing on it. This fails if the line
// isn't settled yet.
fn TypedTotal.entry(self, line: Size) -> Entry? {
  claim if line < @above.size and is_plain_cost(@above[line], @amount.measure.sort()) {
    fails or (result is some(entry) and entry.line == line and entry.contents.form == :extended)
  }

  _ = try @answer_on(line)
  entry = (try @above[line].input(line)).entry_for(@amount.measure)
  if entry.contents.doubt is some(cause) { fail Doubt { line: cause } }
  entry
}

// This doesn't mind a doubt, since a typed total's amount is its own whatever it stands for.
fn TypedTotal.answer_on(self, line: Size) -> read Answer? {
  row = @above[line]
  if standing_of(row) != :ordinary or not @has_its_units(line) { return none }
  if row.outcome is :answered(answer) { answer } else { none }
}

// Whether a line's answer measures what this total does. This fails if that isn't known yet.
fn TypedTotal.has_its_units(self, line: Size) -> Bool {
  // A total that breaks, such as one with nothing to add, isn't a missing amount.
  row = @above[line]
  if row.outcome is :waiting(_) or (row.lacks_answer() and not row.is_total()) {
    fail Doubt { line }
  }

  row.outcome is :answered(answer) and answer.quantity.measure.belongs_with(@amount.measure)
}

fn TypedTotal.entries_between(self, start: Size, end: Size) -> List<Entry> {
  var entries = List<Entry>()
  for line in start..end { entries.push(@entry(line) else continue) }
  entries
}

// What some lines come to, if there are any.
fn TypedTotal.total_between(self, start: Size, end: Size) -> Sum? {
  var sum = RunningSum(start)
  for entry in reverse @entries_between(start, end) { _ = sum.add(entry) }
  sum.finished(@amount.measure)
}
