// A word or a phrase of a line, with what it could mean.
import ../../amounts/measure { Measure }
import ../formula { Change, Formula, Operator }
import ../highlight { Highlight }
import ../mistake { Mistake }
import ../tokens/tokens { Span, Token }

pub type Meaning =
  | operand(Formula)
  | operator(Operator)
  | change(Change)
  | units(Measure)  // These follow a name or a bracket, as in "(2 + 3) km".
  | open
  | close
  | bad_number
  | bad_range(Mistake)
  | word

// `first` is the piece's first token, after any word that opens a range. A pair of brackets becomes
// one piece, with many highlights.
pub data Piece {
  meaning: Meaning,
  first: Token,
  span: Span,
  highlights: List<Highlight>,
  // The word that makes an amount a discount, as in "$50 coupon".
  discount_word: Text? = none,
  // Whether it joins a price to a percentage that comes after its noun, as in "with tax at 8%".
  joins_later_percentage: Bool = false,
}

pub fn Piece.is_word(self) -> Bool { @meaning == :word and @first.kind == :word }

pub fn Piece.is_sign(self) -> Bool {
  @meaning is :operator(operator) and operator != :at and @first.kind == :sign
}

// Whether it's an operator that waits for its amount, as in "$120 plus fuel for the way home $50".
pub fn Piece.reaches_past_words(self) -> Bool {
  @is_sign() or @first.text is "plus" | "minus" or @joins_later_percentage
}

// The units of a written amount.
pub fn Piece.measure(self) -> read Measure? {
  if @meaning is :operand(:amount(quantity)) { quantity.measure } else { none }
}

// Only a written amount's units are known here. A name's aren't looked at, so that a line has the
// same runs whether or not the lines above it are broken.
pub fn Piece.has_units(self, condition: fn(Measure) -> Bool) -> Bool {
  @measure() is some(measure) and condition(measure)
}

pub fn Piece.is_plain(self) -> Bool { @has_units(measure => measure.is_plain()) }
pub fn Piece.is_percentage(self) -> Bool { @has_units(measure => measure.is_just(:percent)) }
pub fn Piece.is_rate(self) -> Bool { @has_units(measure => measure.is_rate()) }

pub fn Piece.is_range(self) -> Bool {
  @meaning is :operand(:amount(quantity)) and not quantity.size.is_single()
}

pub fn Piece.is_money(self) -> Bool {
  @has_units(measure => measure.has_money()) and not @is_rate()
}

pub fn Piece.has_unknown_units(self) -> Bool { @meaning is :operand(_) and @measure() is none }

pub fn Piece.may_be_rate(self) -> Bool {
  @is_rate() or (@has_unknown_units() and @meaning is not :operand(:total(_)))
}

pub fn Piece.may_be_share(self) -> Bool { @is_plain() or @is_percentage() or @may_be_rate() }
