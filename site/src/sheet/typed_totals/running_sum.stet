// Adds up lines from the bottom up, to see whether a typed total comes to them. The page's own
// totals also compare each pair of lines for an overlap, which is too slow to do for every typed
// one.
import ../../amounts/measure { Measure }
import ../../amounts/number { Number }
import ../../amounts/quantity { Quantity }
import ../../amounts/range { Range }
import ../contents { Contents }
import ../totals { Entry, Sum }

pub type RunningSum {
  first_line: Size,
  pub readonly size: Range = Range(Number(0)),
  contents: Contents = Contents { form: :same },
  discounts_taken: Set<Size> = Set(),
}

pub fn RunningSum.new(first_line: Size) -> RunningSum { RunningSum { first_line } }

pub fn RunningSum.is_empty(self) -> Bool { @contents.totaled.is_empty() }

// Returns false if the line is passed over, for being a subtotal of these lines, a discount that a
// later one takes away, or a part of a later one.
pub fn RunningSum.add(edit self, entry: Entry) -> Bool {
  if entry.restates_lines_from(@first_line) or @discounts_taken.has(entry.line) { return false }
  @discounts_taken.add_all(entry.discounts_taken)
  if @contents.holds(entry.line) { return false }

  @size = @size.plus(entry.quantity.size)
  @contents.count(entry.line, entry.contents)
  true
}

// This is none if no line was added.
pub fn RunningSum.finished(take self, measure: Measure) -> Sum? {
  if @is_empty() { return none }
  Sum { quantity: Quantity { size: @size, measure }, contents: @contents }
}
