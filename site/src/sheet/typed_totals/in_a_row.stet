// Several typed totals in a row can share out the costs above them, as "truck total: $200" and
// "packing total: $40" do under $120, $80 and $40.
part of typed_totals

// What a line is to a row of typed totals.
type Place =
  | member    // It's one of them, or may be once it has an answer.
  | gap       // It can come between them, and is no part of the row.
  | boundary  // It ends the row.

fn place_of(row: Row) -> Place {
  if row.line.content == :prose { return :gap }

  // A line that asks the page for a total would count the row's first totals, and no amount in a
  // row may depend on what the others stand for.
  if row.line.content is :calculation(formula) and formula.has_total() { return :boundary }

  match standing_of(row) {
    :ordinary => if row.line.is_called_total() or row.lacks_answer() { :member } else { :boundary }
    :marked_total => :member
    :aside => if may_ask_for_a_total(row) { :member } else { :gap }
  }
}

// Such a line would end the row once it's mended, so until then it leaves the row in doubt.
fn may_ask_for_a_total(row: Row) -> Bool {
  row.lacks_answer() and row.line.highlights.any(highlight => highlight.role == :total)
}

// One that has the last costs all to itself is their total over again, so a line that adds to it
// can be counted in their place.
fn TypedTotal.as_share_of_last_costs(self, below: [Row]) -> Contents? {
  last = try @last_costs()
  if last.totals.is_empty() and @equals(last.costs.quantity) { return last.costs.contents }
  if @lines_shared_out(last, below) is some(lines) { return @share_of(lines) }

  // Failing that, it may be the rest of them if the totals that only repeat another are left out.
  shares = last.totals.filter(total => not @only_repeats(total))
  if @added_to(shares) != last.costs.quantity.size { return none }
  if shares.is_empty() { last.costs.contents } else { @share_of(last.costs) }
}

// This is none for one that's on its own, even if it comes to the last costs.
fn TypedTotal.as_one_of_a_row(self, below: [Row]) -> Contents? {
  previous = try @above.find_last_where(row => place_of(row) != :gap)
  follows_one = place_of(@above[previous]) == :member
  if follows_one and @above[previous].lacks_answer() { fail Doubt { line: previous } }
  if below.is_empty() and not follows_one { return none }

  last = try @last_costs()
  if last.totals.is_empty() and @equals(last.costs.quantity) { return none }
  @share_of(try @lines_shared_out(last, below))
}

// The lines that this total's row comes to, counted from its first as far as this one or further.
fn TypedTotal.lines_shared_out(self, last: LastCosts, below: [Row]) -> Sum? {
  // The first total's own lines may not be the last costs, if there's some other total among them.
  var candidates: List<Sum> = [last.costs]
  if last.totals.last() is some(line) and @answer_on(line) is some(first) {
    contents = first.makeup.contents_for(@amount.measure)
    if contents.mismatch?.due is some(due) { candidates.push(Sum { quantity: due, contents }) }
  }

  var typed = @added_to(last.totals), has_marked_total = last.has_marked_total
  for at, row in below {
    if candidates.any(lines => lines.quantity.size == typed) { break }
    if has_marked_total and last.leave_one_run(typed) { break }
    if place_of(row) == :gap { continue }
    if row.lacks_answer() { fail Doubt { line: @above.size + 1 + at } }
    :answered(next) = row.outcome else continue
    if not next.quantity.measure.belongs_with(@amount.measure) { continue }
    if standing_of(row) == :marked_total {
      has_marked_total = true
    } else {
      typed = typed.plus(next.quantity.size)
    }
  }

  if candidates.first_where(lines => lines.quantity.size == typed) is some(lines) { return lines }
  if has_marked_total and last.leave_one_run(typed) { last.costs } else { none }
}

fn TypedTotal.added_to(self, totals: [Size]) -> Range {
  var size = @amount.size
  for line in totals {
    if @answer_on(line) is some(total) { size = size.plus(total.quantity.size) }
  }

  size
}

// There's no telling which of the lines are its own.
fn TypedTotal.share_of(self, lines: Sum) -> Contents {
  lines.contents.mismatched(@mismatch(lines.quantity))
}

// Whether a typed total has no lines of its own, and is some total of this section over again.
fn TypedTotal.only_repeats(self, line: Size) -> Bool {
  total = @entry(line) else return false
  own_start = if @above[line].line.total_kind is some(:of_lines(first)) { first } else { line }
  total.contents.is_repeat()
    and total.restates_lines_from(@section_start)
    and not total.restates_lines_from(own_start)
}

// The last costs above a line, and the typed totals that have come since, from the bottom up.
// `totals` leaves out any that's marked, and `running` is what the costs come to after each.
data LastCosts { costs: Sum, totals: List<Size>, has_marked_total: Bool, running: List<Range> }

fn TypedTotal.last_costs(self) -> LastCosts? {
  var sum = RunningSum(@section_start), totals = List<Size>(), has_marked_total = false
  var running: List<Range> = [sum.size]
  for line in reverse @section_start..@above.size {
    if standing_of(@above[line]) == :marked_total and @has_its_units(line) {
      if not sum.is_empty() { break }
      has_marked_total = true
    }

    if @above[line].line.is_called_total() and sum.is_empty() {
      if @answer_on(line) is not none { totals.push(line) }
      continue
    }

    entry = @entry(line) else continue
    if @is_total(line) and not sum.is_empty() { break }
    if @above[line].is_total() and not @above[line].line.subject.is_empty() { break }
    if sum.add(entry) { running.push(sum.size) }
  }

  LastCosts { costs: try sum.finished(@amount.measure), totals, has_marked_total, running }
}

// Whether they come to `typed` without some run of them, which a marked total could stand for.
fn LastCosts.leave_one_run(self, typed: Range) -> Bool {
  var starts = Set<Range>()
  for sum in @running {
    if starts.has(typed.plus(sum)) { return true }
    starts.add(@costs.quantity.size.plus(sum))
  }

  false
}

// A typed total passes for a cost until its row turns out to share out the lines above it, or has
// a broken line that might. This is the first such total, if the last of these rows does either.
pub fn first_to_reconsider(rows: [Row]) -> Size? {
  last = rows.size - 1
  if place_of(rows[last]) != :member { return none }

  before = try rows[..last].find_last_where(row => match place_of(row) {
    :member => row.lacks_answer()
    :gap => false
    :boundary => true
  })

  if rows[before].line.content == :heading or rows[before + 1..last].is_empty() { return none }
  if not may_complete_a_row(rows) { return none }

  section_start = section_start_of(rows)
  for line in before + 1..last {
    if standing_of(rows[line]) != :ordinary { continue }
    input = rows[line].input(line) else continue
    total = input.entry_for(input.answer.quantity.measure)
    is_settled = total.contents.mismatch is not none or not total.contents.summed.is_empty()
    if not is_settled and not total.restates_lines_from(section_start) { return line }
  }

  none
}

// Whether the last line makes its row of typed totals come to the costs above, or is yet to tell.
fn may_complete_a_row(rows: [Row]) -> Bool {
  last = rows.size - 1
  :answered(answer) = rows[last].outcome else return true

  // A marked total is looked at from below, so that its figure isn't added.
  nothing = Quantity { size: Range(Number(0)), measure: answer.quantity.measure }
  total = if standing_of(rows[last]) == :marked_total {
    TypedTotal("", nothing, rows)
  } else {
    TypedTotal(rows[last].line.subject, answer.quantity, rows[..last])
  }

  (total.last_costs() is some(costs) and total.lines_shared_out(costs, []) is not none) catch _ {
    true
  }
}
