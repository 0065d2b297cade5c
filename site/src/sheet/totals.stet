// Chooses the lines that a total counts, and adds them up.
import ../amounts/measure { Measure, Sort }
import ../amounts/number { Number }
import ../amounts/quantity { Quantity }
import ../amounts/range { Range }
import ../reading/formula { Total }
import ./answer { Answer }
import ./contents { Contents, Mismatch }
import ./derivation { Derivation, Part }
import ./fair_totals {
  adds_back_no_discount, are_apart, counts_nothing_twice, exact_sum, is_exact_sum,
  leaves_out_no_cost,
}

// A line that has an answer. One that `is_uncounted` is there only for its name, as the budget is
// in "budget - total".
pub data Input {
  line: Size,
  answer: Answer,
  is_typed_total: Bool = false,
  is_uncounted: Bool = false,
}

pub fn covered_by(total: Total, inputs: [Input]) -> List<Input> {
  inputs.filter(input => input.line >= total.first_line and not input.is_uncounted)
}

// The inputs are in order.
pub fn input_at(line: Size, inputs: [Input]) -> read Input {
  claim result.line == line and any input in inputs { identical(input, result) }

  input = inputs[inputs.partition_point(other => other.line < line)]
  if input.line != line { panic("a line that's needed is an input") }
  input
}

pub spec fn are_in_order(inputs: [Input]) -> Bool {
  every later in 0..inputs.size {
    every earlier in 0..later { inputs[earlier].line < inputs[later].line }
  }
}

// An input, as it is to a total of one kind.
pub data Entry {
  line: Size,
  quantity: Quantity,
  contents: Contents,
  discounts_taken: Set<Size> = Set(),
  derivation: ProofOnly<Derivation> = proof_only(:written),
  is_typed_total: Bool = false,
}

pub spec fn Entry.is_for(self, input: Input, measure: Measure) -> Bool {
  @line == input.line
    and @quantity == input.answer.quantity
    and identical(@derivation, input.answer.derivation())
    and identical(@contents, input.answer.makeup.seen_by(measure.sort()))
    and identical(@discounts_taken, input.answer.discounts.taken)
}

pub fn Input.entry_for(self, measure: Measure) -> Entry {
  claim result.is_for(self, measure)

  contents = @answer.makeup.contents_for(measure)
  Entry {
    line: @line,
    quantity: @answer.quantity,
    contents,
    discounts_taken: @answer.discounts.taken,
    derivation: proof_only(@answer.derivation()),
    is_typed_total: @is_typed_total,
  }
}

// What some entries come to.
pub data Sum { quantity: Quantity, contents: Contents }

// Why a total didn't count a line.
pub type Reason =
  | repeat        // It's counted by way of a subtotal, or is a subtotal of lines that are counted.
  | reworked      // It was worked out from a total of lines that are counted.
  | typed_total   // It's a typed total, which may not match its lines.
  | unlike        // It measures something else.
  | discount      // It's a discount that a counted line takes away.
  | inside(Size)  // That other line includes it by name.

pub data Skip { line: Size, reason: Reason }

// Two lines build on one subtotal, so no choice between them would be right.
pub data Overlap { earlier: Size, later: Size }

// Two lines would each be counted in the place of the `shared` one.
pub data Rivalry { earlier: Size, later: Size, shared: Size }

// This line adds to a typed total that doesn't match its lines, or takes from it.
pub data Dispute { line: Size, mismatch: Mismatch }

// A section has two kinds of amount, with nothing to say which the total is of.
pub data Mixture { first: Measure, second: Measure }

// Whether counting both lines would count something twice.
pub spec fn are_doubled(a: Entry, b: Entry) -> Bool {
  a.line == b.line
    or a.contents.holds(b.line)
    or b.contents.holds(a.line)
    or any line in a.contents.totaled { b.contents.totaled.has(line) }
}

pub type Tally { pub readonly counted: List<Entry> = [], pub readonly skipped: List<Skip> = [] }
  // Nothing is counted twice.
  claim every second in 0..@counted.size {
    every first in 0..second { not are_doubled(@counted[first], @counted[second]) }
  }

pub spec fn Tally.has_all_of(self, line: Size) -> Bool {
  any entry in @counted { entry.line == line or entry.contents.has_all_of(line) }
}

// Whether a line is a discount, and the tally has an input that takes it away.
pub spec fn Tally.takes_away(self, line: Size, inputs: [Input]) -> Bool {
  any input in inputs {
    input.answer.discounts.taken.has(line) and @has_all_of(input.line)
  }
}

spec fn is_taken_by(entries: [Entry], tally: Tally, line: Size) -> Bool {
  any entry in entries {
    entry.discounts_taken.has(line) and tally.has_all_of(entry.line)
  }
}

pub spec fn Tally.has_no_taken_discount(self) -> Bool {
  every entry in @counted {
    every later in @counted {
      if entry.line < later.line { not later.discounts_taken.has(entry.line) }
    }
  }
}

// Whether it only restates a total of lines that this total will count for itself.
pub fn Entry.restates_lines_from(self, first_line: Size) -> Bool {
  @contents.form != :extended and @contents.totaled.any(line => line >= first_line)
}

// `inputs` are the lines from `first_line` on.
pub fn tally_of(inputs: [Input], first_line: Size, measure: Measure) -> Tally {
  proved require are_in_order(inputs)
  claim if succeeds { result.has_no_taken_discount() }

  claim if succeeds {
    every entry in result.counted {
      any input in inputs { entry.is_for(input, measure) }
    }
  }

  // No cost is left out, and a line that's only built on a total of some other kind is a cost.
  claim if succeeds {
    every input in inputs {
      if input.answer.quantity.measure.sort() == measure.sort()
          and input.answer.derivation().is_cost(measure.sort()) {
        result.has_all_of(input.line) or result.takes_away(input.line, inputs)
      }
    }
  }

  var entries = List<Entry>()
  for done, input in inputs {
    invariant entries.size == done
      and every at, entry in entries { entry.is_for(inputs[at], measure) }

    entries.push(input.entry_for(measure))
  }

  prove every at, input in inputs { entries[at].is_for(input, measure) }
  refuse_mismatches(entries, measure)
  tally = choose(entries, first_line, measure)
  tally.refuse_rivals(entries, measure)
  tally
}

// What a total would make of some lines of its own kind, if it had an answer.
pub fn sum_of(entries: [Entry], first_line: Size, measure: Measure) -> Sum? {
  proved require every later in 0..entries.size {
    every earlier in 0..later { entries[earlier].line < entries[later].line }
  }

  // Choosing compares each pair of lines, so it's kept to those that have to do with another.
  var linked = Set<Size>()
  for entry in entries {
    for line in entry.contents.totaled { linked.add(line) }
    for line in entry.contents.named { linked.add(line) }
    for line in entry.discounts_taken { linked.add(line) }
  }

  var sum = {
    tally = choose(entries.filter(entry => not entry.is_alone(linked)), first_line, measure)
    tally.refuse_rivals(entries, measure)
    tally.sum(measure)
  } catch _ {
    return none
  }

  for entry in entries {
    if not entry.is_alone(linked) { continue }
    sum.quantity.size = sum.quantity.size.plus(entry.quantity.size)
    sum.contents.count(entry.line, entry.contents)
  }

  sum
}

fn Entry.is_alone(self, linked: Set<Size>) -> Bool {
  not linked.has(@line)
    and @contents.totaled.is_empty()
    and @contents.named.is_empty()
    and @discounts_taken.is_empty()
}

// There's no telling whether a line that adds to a typed total means its figure or its lines.
fn refuse_mismatches(entries: [Entry], measure: Measure) {
  for entry in entries {
    mismatch = entry.contents.mismatch_added_to() else continue
    if measure.belongs_with(entry.quantity.measure) { fail Dispute { line: entry.line, mismatch } }
  }
}

// Only two sums of names may share one of a total's own lines.
fn Tally.refuse_rivals(self, entries: [Entry], measure: Measure) {
  var holders = Map<Size, List<Size>>()
  for at, entry in @counted {
    for line in entry.contents.named.union(entry.contents.totaled) {
      holders.get_or_insert(line, []).push(at)
    }
  }

  for shared in entries {
    rivals = holders.get(shared.line) else continue
    if rivals.size < 2 or not measure.belongs_with(shared.quantity.measure) { continue }

    one = rivals.first_where(at => not @counted[at].contents.summed.has(shared.line)) else continue
    other = if one == rivals[0] { rivals[1] } else { rivals[0] }
    (first, second) = (@counted[one].line, @counted[other].line)
    fail Rivalry { earlier: min(first, second), later: max(first, second), shared: shared.line }
  }
}

// `entries` are the lines from `first_line` on. They're taken from the bottom up, so that a line
// is counted in place of those that it contains.
fn choose(entries: [Entry], first_line: Size, measure: Measure) -> Tally {
  proved require every later in 0..entries.size {
    every earlier in 0..later { entries[earlier].line < entries[later].line }
  }

  claim if succeeds { result.has_no_taken_discount() }

  // Only the section's own lines are counted, and never a subtotal of them.
  claim if succeeds {
    every entry in result.counted {
      (any given in entries { identical(given, entry) })
        and (entry.contents.form == :extended
          or every line in entry.contents.totaled { line < first_line })
    }
  }

  // An ordinary line in the right units is counted, unless a counted line has it or takes it away.
  claim if succeeds {
    every entry in entries {
      if entry.contents.totaled.is_empty() and measure.belongs_with(entry.quantity.measure) {
        is_taken_by(entries, result, entry.line)
          or any counted in result.counted { are_doubled(counted, entry) }
      }
    }
  }

  // So is one that adds to a subtotal, and the line that stands in for either has all of it.
  claim if succeeds {
    every entry in entries {
      if entry.contents.form == :extended and entry.quantity.measure.sort() == measure.sort() {
        result.has_all_of(entry.line) or is_taken_by(entries, result, entry.line)
      }
    }
  }

  // It gives up only if two of the lines really do share something.
  claim if fails {
    any later in 0..entries.size {
      any earlier in 0..later { are_doubled(entries[later], entries[earlier]) }
    }
  }

  var tally = Tally {}, taken = Set<Size>()
  for at, entry in reverse entries {
    invariant every counted in tally.counted {
      any later in at..entries.size { identical(entries[later], counted) }
    }

    invariant every line in taken { is_taken_by(entries, tally, line) }
    invariant every counted in tally.counted {
      every line in counted.discounts_taken { taken.has(line) }
    }

    if entry.restates_lines_from(first_line) {
      tally.skip(entry, if entry.contents.is_repeat() { :repeat } else { :reworked })
    } else if not measure.belongs_with(entry.quantity.measure) {
      tally.skip(entry, :unlike)
    } else if taken.has(entry.line) {
      tally.skip(entry, :discount)
    } else {
      tally.count_once(entry)
      if not entry.discounts_taken.is_empty() and tally.includes(entry.line) {
        taken.add_all(entry.discounts_taken)
      }
    }
  }

  tally
}

fn Tally.includes(self, line: Size) -> Bool {
  @counted.any(
    entry => entry.line == line
      or entry.contents.totals_whole(line)
      or entry.contents.named.has(line)
  )
}

fn Tally.skip(edit self, entry: Entry, reason: Reason) {
  is_typed_total = entry.is_typed_total and reason is :repeat | :reworked
  @skipped.push(Skip {
    line: entry.line,
    reason: if is_typed_total { :typed_total } else { reason },
  })
}

fn Tally.count_once(edit self, entry: Entry) {
  at = @counted.find_where(later => later.clashes_with(entry)) else return @counted.push(entry)
  reason = @counted[at].covers(entry)
    else fail Overlap { earlier: entry.line, later: @counted[at].line }
  @skip(entry, reason)
}

fn Entry.clashes_with(self, other: Entry) -> Bool {
  @line == other.line
    or @contents.holds(other.line)
    or other.contents.holds(@line)
    or @contents.overlaps(other.contents)
}

// Why an earlier line needn't be counted as well as this one, if this has all of it.
fn Entry.covers(self, earlier: Entry) -> Reason? {
  if @contents.totals_whole(earlier.line) { return :repeat }
  if @contents.named.has(earlier.line) { return :inside(@line) }

  is_part = earlier.contents.is_repeat()
    and @contents.form != :reworked
    and earlier.contents.totaled.all(line => @contents.totaled.has(line))
    and not @contents.scaled.any(line => earlier.contents.totals_whole(line))
  if is_part { :repeat } else { none }
}

// What a total should measure when it doesn't say. Money comes first, since the miles and
// percentages beside it are usually what it was worked out from. Between miles and hours there's
// no telling, so that fails, unless the hours were only worked out from a total of the miles.
pub fn main_measure(inputs: [Input], first_line: Size) -> Measure? {
  countable = inputs.filter(input => not input.restates(input.answer.quantity.measure, first_line))
  highest = try countable.map(input => priority(input.answer.quantity.measure)).max()
  leaders = countable.filter(input => priority(input.answer.quantity.measure) == highest)
  first = leaders[0].answer.quantity.measure
  for other in leaders {
    second = other.answer.quantity.measure
    if not first.belongs_with(second) and not other.restates(first, first_line) {
      fail Mixture { first, second }
    }
  }

  first
}

// A line with no answer that could change a total, by changing what a typed total stands for.
pub fn doubt_about(total: Total, inputs: [Input]) -> Size? {
  // A doubt is rare, so the inputs are only copied if there is one.
  if inputs.all(input => input.answer.makeup.measures_in_doubt().is_empty()) { return none }

  (first_line, covered) = (total.first_line, covered_by(total, inputs))
  for input in covered {
    for measure in input.answer.makeup.measures_in_doubt() {
      if not may_count(total, measure, covered) { continue }

      // With no covered line that it could repeat, a line is counted whatever it stands for,
      // unless it adds to a typed total that may not match.
      contents = input.answer.makeup.contents_for(measure)
      may_repeat = contents.totaled.any(line => first_line <= line < input.line)
        or covered.count(other => other.answer.makeup.is_built_on_total_of(measure)) > 1
      if may_repeat or contents.mismatch_added_to() is not none { return contents.doubt }
    }
  }

  none
}

fn may_count(total: Total, measure: Measure, covered: [Input]) -> Bool {
  if total.measure is some(given) { return given.belongs_with(measure) }
  not covered.any(input => {
    own = input.answer.quantity.measure
    priority(own) > priority(measure) and not input.restates(own, total.first_line)
  })
}

fn Input.restates(self, measure: Measure, first_line: Size) -> Bool {
  @answer.makeup.is_built_on_total_of(measure)
    and @entry_for(measure).restates_lines_from(first_line)
}

fn priority(measure: Measure) -> Int {
  if measure.is_just(:percent) { return 0 }
  if measure.is_plain() { return 1 }
  (if measure.has_money() { 4 } else { 2 }) + (if measure.is_rate() { 0 } else { 1 })
}

spec fn Entry.as_part(self) -> Part {
  Part { line: @line, quantity: @quantity, derivation: @derivation }
}

pub spec fn parts_of(counted: [Entry]) -> List<Part> { counted.map(entry => entry.as_part()) }

pub spec fn is_total_of(contents: Contents, entries: [Entry]) -> Bool {
  contents.form == :same
    and (every entry in entries {
      every line: Size {
        if line == entry.line or entry.contents.totaled.has(line) { contents.totaled.has(line) }
      }
    })
    and every line: Size {
      if contents.has_all_of(line) {
        any entry in entries { line == entry.line or entry.contents.has_all_of(line) }
      }
    }
}

pub fn Tally.sum(self, measure: Measure) -> Sum {
  claim if succeeds { is_exact_sum(result.quantity.size, parts_of(@counted)) }

  claim if succeeds {
    every entry in @counted { result.quantity.measure.belongs_with(entry.quantity.measure) }
  }

  claim if succeeds {
    result.quantity.measure == measure and is_total_of(result.contents, @counted)
  }

  var quantity = Quantity { size: Range(Number(0)), measure }, contents = Contents { form: :same }
  for at, entry in @counted {
    spec low = exact_sum(parts_of(@counted)[..at], :low)
    spec high = exact_sum(parts_of(@counted)[..at], :high)

    // The running total is the exact sum so far, though it may be in lower terms.
    invariant quantity.size.low.equals(low.0, low.1) and quantity.size.high().equals(high.0, high.1)

    invariant is_total_of(contents, @counted[..at])

    spec before = quantity.size
    quantity = quantity.plus(entry.quantity)
    spec added = entry.quantity.size
    proof number.adds_to_any_form(quantity.size.low, before.low, added.low, low.0, low.1)
    proof number.adds_to_any_form(quantity.size.high(), before.high(), added.high(), high.0, high.1)
    contents.count(entry.line, entry.contents)
  }

  Sum { quantity, contents }
}

// The tally went by the lines' records, and those are true, so it's right about the lines too.
pub proof fn Tally.counts_once(self, inputs: [Input], measure: Measure) {
  require every entry in @counted {
    any input in inputs { entry.is_for(input, measure) }
  }

  claim counts_nothing_twice(parts_of(@counted), measure.sort())

  (parts, sort) = (parts_of(@counted), measure.sort())
  prove every first, one in parts {
    every second, other in parts {
      if first != second { are_apart(one, other, sort) }
    }
  } by {
    apart_unless_doubled(@counted[first], @counted[second], sort)
  }
}

proof fn apart_unless_doubled(one: Entry, other: Entry, sort: Sort) {
  require one.derivation.bears_out(one.contents, sort)
    and other.derivation.bears_out(other.contents, sort)
  require not are_doubled(one, other) or not are_doubled(other, one)
  claim are_apart(one.as_part(), other.as_part(), sort)
}

pub proof fn Tally.counts_every_cost(self, inputs: [Input], first_line: Size, measure: Measure) {
  require every entry in @counted {
    any input in inputs { entry.is_for(input, measure) }
  }

  require every input in inputs {
    if input.answer.quantity.measure.sort() == measure.sort()
        and input.answer.derivation().is_cost(measure.sort()) {
      @has_all_of(input.line) or @takes_away(input.line, inputs)
    }
  }

  claim leaves_out_no_cost(parts_of(@counted), inputs, first_line, measure.sort())
}

pub proof fn Tally.adds_no_discount_back(self, inputs: [Input], measure: Measure) {
  require @has_no_taken_discount()
  require every entry in @counted {
    any input in inputs { entry.is_for(input, measure) }
  }

  claim adds_back_no_discount(parts_of(@counted))
}
