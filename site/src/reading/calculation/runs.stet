// Gathers a line's pieces into runs, each a well-formed calculation, and drops the prose around
// them. A sign such as + always counts, so it's a mistake if it has nothing to work on. A word such
// as "at" counts only where it makes sense.
import ../formula { Operator }
import ../mistake { Mistake }
import ../pieces/piece { Piece }
import ./joining { Gap, implied_operator, written_operator }

type Gatherer {
  pieces: [Piece],
  is_equation: Bool,
  finished: List<List<Piece>> = [],
  run: List<Piece> = [],
  // Where the operator is that's waiting for its right side.
  waiting: Size? = none,
  is_negating: Bool = false,
}

// After "name =", a dash is always a minus. Elsewhere it may be punctuation.
pub fn runs_in(pieces: [Piece], is_equation: Bool) -> List<List<Piece>> {
  var gatherer = Gatherer { pieces, is_equation }
  for at, piece in pieces {
    match piece.meaning {
      :operand(_) => gatherer.add_operand(at)
      :operator(_) => gatherer.add_operator(at)
      :change(_) | :units(_) => gatherer.add_suffix(at)
      :bad_number => fail Mistake.bad_number(piece.first.text)
      :bad_range(mistake) => fail mistake
      :word | :open | :close => {}
    }
  }

  gatherer.drop_waiting()
  gatherer.end_run()
  gatherer.finished
}

fn Gatherer.add_operand(edit self, at: Size) {
  if @joint_before(at) is some(joint) { @run.push(joint) } else { @end_run() }
  if @is_negating {
    @run.push(Piece { ..@pieces[at - 1], meaning: :change(:negate) })
  }

  @run.push(@pieces[at])
  @waiting = none
  @is_negating = false
}

// The operator that joins an operand to the run before it, if any does.
fn Gatherer.joint_before(self, at: Size) -> Piece? {
  if @run.is_empty() { return none }

  (right, after) = (@pieces[at], @pieces[at + 1..])
  gap = Gap { left: @run, between: @pieces[(@waiting else at - 1) + 1..at], right, after }
  if gap.is_discount() { return Piece { ..after[0], meaning: :operator(:minus) } }

  if @waiting is some(link)
      and written_operator(@pieces[link], gap, @follows_words(link)) is some(operator) {
    return Piece { ..@pieces[link], meaning: :operator(operator) }
  }

  Piece { ..right, meaning: :operator(try implied_operator(gap)), highlights: [] }
}

fn Gatherer.add_operator(edit self, at: Size) {
  piece = @pieces[at]
  if @is_negation(at) {
    @is_negating = true
    return
  }

  // The "off" of "$80 with 20% off" is already in the run.
  if piece.meaning == :operator(:off) and @run.any(used => used.span == piece.span) { return }

  // In "$120 + fuel at $50", the + goes on waiting.
  if not piece.is_sign() and @waiting is some(link) and @pieces[link].reaches_past_words() {
    return
  }

  @drop_waiting()

  // The signs in "van/truck $120" and "bed + mattress $400" are only punctuation.
  if piece.is_sign() and @is_word(at - 1) and @is_word(at + 1) and not @has_operands_around(at) {
    return
  }

  if not @run.is_empty() {
    @waiting = at
  } else if piece.is_sign() and @follows_words(at) and not @is_dash_before_amount(at) {
    word = @pieces[..at].last_where(earlier => earlier.is_word()) else @pieces[at - 1]
    fail Mistake.unknown_name(word.first.text)
  }
}

fn Gatherer.add_suffix(edit self, at: Size) {
  if @pieces[at].meaning is :units(_) and @pieces[at - 1].meaning is not :operand(_) { return }
  @drop_waiting()
  if not @run.is_empty() { @run.push(@pieces[at]) }
}

// Gives up on the waiting operator, since no operand came for it.
fn Gatherer.drop_waiting(edit self) {
  at = @waiting.take() else return
  if not @pieces[at].is_sign() or @is_dash_before_remark(at) { return }
  if @is_word(at + 1) { fail Mistake.unknown_name(@pieces[at + 1].first.text) }
  fail Mistake.unfinished(@pieces[at].first.spelling())
}

fn Gatherer.end_run(edit self) {
  if not @run.is_empty() { @finished.push(replace(edit @run, [])) }
}

// Whether a minus makes the next operand negative, as in "refund -$20" or "3 * -2".
fn Gatherer.is_negation(self, at: Size) -> Bool {
  [minus, next, ..] = @pieces[at..] else return false
  if minus.meaning != :operator(:minus) or next.meaning is not :operand(_) { return false }
  if not @run.is_empty() { return @waiting == at - 1 }
  if not @follows_words(at) { return true }

  is_attached = minus.span.touches(next.span) and not @pieces[at - 1].span.touches(minus.span)
  not @is_equation and (is_attached or not minus.is_sign())
}

// Whether an operator comes straight after a word, or is a dash that's set off from its amount
// after any other end of a description, as in "truck (U-Haul) - $120" and "March 3 - $40".
fn Gatherer.follows_words(self, at: Size) -> Bool {
  if @is_word(at - 1) { return true }
  if at == 0 { return false }

  [last, dash, next, ..] = @pieces[at - 1..] else return false
  ends_description = match last.meaning {
    :word => last.first.text is not ":" | "="
    :operator(:minus) => false
    // With no amount to work on, these are only words, as in "drop off" and "price in dollars".
    :operator(_) | :change(_) => @run.is_empty() and last.first.kind == :word
    else => false
  }

  ends_description
    and dash.is_sign()
    and dash.meaning == :operator(:minus)
    and next.meaning is :operand(_)
    and not dash.span.touches(next.span)
}

// As in "Truck - $120".
fn Gatherer.is_dash_before_amount(self, at: Size) -> Bool {
  @may_be_dash(at) and @pieces.get(at + 1)?.meaning is not some(:operand(:name(_, _) | :total(_)))
}

// As in "$120 - booked online".
fn Gatherer.is_dash_before_remark(self, at: Size) -> Bool {
  @may_be_dash(at)
    and @is_word(at + 1)
    and @pieces[at - 1].meaning is not :operand(:name(_, _) | :total(_))
}

fn Gatherer.may_be_dash(self, at: Size) -> Bool {
  not @is_equation and @pieces[at].meaning == :operator(Operator.minus)
}

fn Gatherer.has_operands_around(self, at: Size) -> Bool {
  not @run.is_empty()
    and @pieces[at..].any(piece => piece.meaning is :operand(_))
    and not @pieces[at].span.touches(@pieces[at + 1].span)
}

fn Gatherer.is_word(self, at: Int) -> Bool { 0 <= at < @pieces.size and @pieces[at].is_word() }
