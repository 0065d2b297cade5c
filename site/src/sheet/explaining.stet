// Says where an answer came from, or why a line has none.
import ../amounts/measure { Measure }
import ../amounts/quantity { Refusal }
import ../amounts/writing { amount_text, measure_name }
import ../reading/mistake { Mistake }
import ./evaluation { Problem }
import ./sheet { Row }
import ./totals { Dispute, Mixture, Reason, Rivalry, Skip }

// How a line stands to the answer that's being pointed at.
pub type PartPlayed = answer | source | indirect_source | left_out | bystander

// The part that each line played in one line's answer. For a line with no answer, the sources lead
// to the one that's broken.
pub fn parts_in(rows: [Row], line: Size) -> List<PartPlayed> {
  var parts = List.filled(rows.size, PartPlayed.bystander)
  for skip in left_out(rows[line]) { parts[skip.line] = :left_out }
  parts[line] = :answer

  // A line's sources are all above it, so one pass upward finds them all.
  for number in reverse 0..=line {
    if parts[number] is :left_out | :bystander { continue }
    for source in sources_of(rows[number]) {
      if parts[source] != :source {
        parts[source] = if number == line { :source } else { :indirect_source }
      }
    }
  }

  parts
}

pub fn sources_of(row: Row) -> List<Size> {
  if row.outcome is :waiting(line) { [line] } else { row.trail.sources.keys().sorted() }
}

// The lines whose amounts a total doesn't include in their own right.
pub fn left_out(row: Row) -> List<Skip> { row.trail.skipped.filter(skip => skip.reason != :repeat) }

// `brief` fits in the margin.
pub data Trouble { brief: Text, detail: Text }

pub fn trouble_with(row: Row) -> Trouble? {
  match row.outcome {
    :blank | :answered(_) => none
    :waiting(line) =>
      trouble("needs line {line + 1}", "This depends on line {line + 1}, which has no answer yet.")
    :broken(problem) => problem_trouble(problem)
  }
}

fn trouble(brief: Str, detail: Str) -> Trouble { Trouble { brief, detail } }

fn problem_trouble(problem: Problem) -> Trouble {
  match problem {
    :misread(mistake) => mistake_trouble(mistake)
    :refused(refusal) => refusal_trouble(refusal)
    :mixture(Mixture { first, second }) => trouble(
      "mixed units",
      "Can’t total {measure_name(first)} with {measure_name(second)}. Say which to count, as in “total in {measure_name(first)}”.",
    )
    :overlap(overlap) => trouble(
      "counts twice",
      "Lines {overlap.earlier + 1} and {overlap.later + 1} both include the same subtotal, so they can’t both be counted.",
    )
    :rivalry(Rivalry { earlier, later, shared }) => trouble(
      "counts twice",
      "Lines {earlier + 1} and {later + 1} would each be counted in place of line {shared + 1}. Put // before the one that you don’t mean.",
    )
    :dispute(Dispute { line, mismatch }) => {
      due = mismatch.due else panic("a total waits for a typed one that's in doubt")
      trouble(
        "totals differ",
        "Line {line + 1} builds on line {mismatch.line + 1}, which says {amount_text(mismatch.typed)}, but its lines come to {amount_text(due)}.",
      )
    }
    :nothing_to_total => trouble("nothing to add", "There’s nothing above this for it to add up.")
  }
}

fn mistake_trouble(mistake: Mistake) -> Trouble {
  match mistake {
    :unknown_name(word) => trouble("unknown name", "Nothing above this line is called “{word}”.")
    :no_total_under(heading) => trouble(
      "which total?",
      "To use that section’s total, give it a line that says “total”, and write “{heading} total” here.",
    )
    :unfinished(sign) => trouble("unfinished", "Something has to come after the {sign} sign.")
    :bad_number(text) => trouble("odd number", "Can’t read “{text}”. Write numbers like 1,234.50.")
    :odd_price(text) => trouble(
      "odd price",
      "Can’t read “{text}”. Write the price in full, and put a comma before the words after it.",
    )
    :two_currencies => trouble(
      "which currency?",
      "This gives one amount two currencies. Write it as “C$50”, “$50 CAD” or “50 CAD”.",
    )
    :unknown_currency(letters) => trouble(
      "unknown currency",
      "The currency “{letters}” is unknown here. Give this price in one that’s known, or if that’s only a word, write it in small letters.",
    )
    :unmatched_bracket => trouble("unfinished", "A bracket is missing its partner.")
    :unrelated_amounts => trouble(
      "which amount?",
      "Nothing says how these amounts go together. Join them with a sign such as +, or put // before a remark.",
    )
    :mixed_ends(low, high) =>
      trouble("mixed units", "A range can’t go from {measure_name(low)} to {measure_name(high)}.")
    :price_range => trouble(
      "which figure?",
      "Put brackets around a range of prices, or spaces around the dash to subtract.",
    )
    :range_in_words => trouble("which figure?", "A range needs the smaller price first.")
    :ratio => trouble(
      "which share?",
      "Say which share you mean, as in “60% of $400” or “$400 split 2 ways”.",
    )
    :size_or_quantity => trouble(
      "size or quantity?",
      "For a size, give just the price, as in “55 inch TV $400”. For a quantity, write “30 ft of rope at $2” or “30 ft rope at $2 a foot”.",
    )
    :pack_or_quantity => trouble(
      "size or quantity?",
      "For a size, give just the price, as in “750 ml wine $12”. For a quantity, write “5 lb of nails at $3” or “5 lb nails at $3 a lb”.",
    )
    :count_or_side => trouble(
      "size or count?",
      "For a size, give each side its unit, as in “10 ft x 10 ft”. For a count, write “2 trucks at $40 a day”.",
    )
    :dropped_count => trouble(
      "each or all?",
      "Is the price for each of them? To multiply, write “2 movers x 4 hours at $35 an hour”. To describe, write “2 movers: 4 hours at $120 an hour”.",
    )
    :dropped_extent => trouble(
      "multiply or not?",
      "This would ignore an amount that the price is for. To multiply, write “3 nights x 2 people at $90 a night”. To describe, write “2 people: 3 nights at $90 a night”.",
    )
    :added_discount => trouble(
      "add or take off?",
      "This would add a discount. Write “less” before it to take it off, or + to add it.",
    )
    :unjoined_percentage => trouble(
      "add or not?",
      "Say how the percentage goes with the price, as in “$800 with tax at 8%”, “$800 including tax at 8%” or “tax on $800 at 8%”.",
    )
    :already_negative => trouble(
      "already negative",
      "This takes away an amount that’s already negative, as “$50 off” is. Write + before its name, or let a total count it.",
    )
    :converted_difference => trouble(
      "can’t convert",
      "A difference can’t be converted as a temperature. Convert each one first, as in “(68°F in celsius) - (50°F in celsius)”.",
    )
    :size_times_price(price, size) => refusal_trouble(:not_a_rate(price, size))
    :too_long => trouble("too long", "This is too much for one line. Split it into several.")
  }
}

fn refusal_trouble(refusal: Refusal) -> Trouble {
  match refusal {
    :cant_add(first, second) => trouble(
      "mixed units",
      "Can’t add or subtract {measure_name(first)} and {measure_name(second)}.{exchange_hint(first, second)}",
    )
    :cant_convert(from, to) => trouble(
      "can’t convert",
      "Can’t turn {measure_name(from)} into {measure_name(to)}.{exchange_hint(from, to)}",
    )
    :not_a_rate(rate, extent) => trouble(
      "needs a rate",
      "To go with {measure_name(extent)}, this needs a matching rate, but it has {measure_name(rate)}.",
    )
    :divided_by_zero => trouble("divides by 0", "Nothing can be divided by zero.")
    :may_divide_by_zero => trouble("divides by 0", "This divides by a range that includes zero.")
    :odd_power => trouble("odd power", "A power has to be a plain whole number.")
    :range_as_power => trouble("odd power", "A power has to be one number, and not a range.")
    :too_large => trouble("too large", "This is too large to work out exactly.")
  }
}

fn exchange_hint(first: Measure, second: Measure) -> Str {
  are_currencies = [first, second].all(measure => measure.has_money() and not measure.is_rate())
  if are_currencies { " Give your own rate, as in “€20 at 1.10 dollars per euro”." } else { "" }
}

// A sentence for a line's mark, one for the lines that fed its answer, and one for each reason that
// lines were left out.
pub fn account_of(row: Row) -> Text {
  var sentences = List<Text>(), lines_by_reason = Map<Reason, List<Size>>()
  if row.line.is_uncounted { sentences.push("Totals don’t count this line.") }
  if not row.trail.sources.is_empty() { sentences.push("From {lines_text(sources_of(row))}.") }

  for skip in left_out(row) {
    lines_by_reason.get_or_insert(skip.reason, []).push(skip.line)
  }

  for reason, lines in lines_by_reason {
    sentences.push("Skips {lines_text(lines)} ({reason_text(reason)}).")
  }

  sentences.join(" ")
}

fn reason_text(reason: Reason) -> Text {
  match reason {
    :repeat => "already counted"
    :reworked => "worked out from a total"
    :typed_total => "totaled by hand"
    :unlike => "other units"
    :discount => "discount taken off"
    :inside(line) => "already in line {line + 1}"
  }
}

// Three or more lines in a row are joined by a dash, as in "lines 2, 3 and 5–9".
fn lines_text(lines: [Size]) -> Text {
  var items = List<Text>(), start: Size = 0
  while start < lines.size {
    var end = start + 1
    while end < lines.size and lines[end] == lines[end - 1] + 1 { end += 1 }
    if end - start < 3 { end = start + 1 }
    items.push(
      if end - start == 1 {
        "{lines[start] + 1}"
      } else {
        "{lines[start] + 1}–{lines[end - 1] + 1}"
      }
    )
    start = end
  }

  last = items.pop() else return ""
  noun = if lines.size == 1 { "line" } else { "lines" }
  if items.is_empty() { "{noun} {last}" } else { "{noun} {items.join(", ")} and {last}" }
}
