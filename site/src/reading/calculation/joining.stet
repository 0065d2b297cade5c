// Decides whether two neighboring amounts are one calculation. "for" multiplies in "$40 a day for 3
// days", but in "3 boxes for $12" it's only a word.
import ../formula { Operator }
import ../pieces/piece { Piece }
import ../vocabulary/words

// The place between a run and the next operand. `between` is what follows the operator, if any.
pub data Gap { left: [Piece], between: [Piece], right: read Piece, after: [Piece] }

// As in "$80 with 20% off", where nothing follows to take it off.
pub fn Gap.is_discount(self) -> Bool {
  @right.is_percentage()
    and @after.first()?.meaning == some(:operator(:off))
    and not @after[1..].first_where(piece => not piece.is_word())?.meaning is some(:operand(_))
}

// A rate needs no word to join it to what it's for, as in "3 nights, $120 a night".
pub fn implied_operator(gap: Gap) -> Operator? {
  (left, right) = (try gap.left.last()?.measure(), try gap.right.measure())
  if right.is_per(left) { :at } else if left.is_per(right) { :lasting } else { none }
}

// `follows_noun` says whether a description comes just before the link, as in "2 rooms for".
pub fn written_operator(link: Piece, gap: Gap, follows_noun: Bool) -> Operator? {
  :operator(operator) = link.meaning else panic("a link is an operator")
  is_count = follows_noun and gap.left is [only] and only.is_plain()
  if link.is_sign() {
    is_dash = operator == :minus and is_count and gap.right.measure()?.has_money() == true
    return if is_dash { none } else { operator }
  }

  if link.reaches_past_words() { return operator }
  if operator == :off and gap.left.last()?.is_percentage() == true { return operator }
  if link.first.text == "and" and gap.joins_like_amounts() { return operator }
  if not gap.is_short(operator) { return none }
  if link.first.text == "of" and gap.is_spell_of_rate() { return :lasting }
  if operator == :lasting and is_count and gap.is_priced_later() { return :times }
  if gap.suits(link.first.text) { operator } else { none }
}

fn Gap.suits(self, word: Str) -> Bool {
  match word {
    "at" | "@" =>
      not @left.any(piece => piece.is_money()) or @right.may_be_rate() or @right.is_percentage()
    "for" => @right.is_rate() or (@left.any(piece => piece.may_be_rate()) and not @right.is_money())
    "of" => @left.last() is some(share) and share.may_be_share()
    "between" | "among" => @right.is_plain() or @right.has_unknown_units()
    "with" | "w" => @right.is_percentage() or @is_between_names()
    "on" => @left.last()?.is_percentage() == true or @is_between_names()
    "by" => @right.has_units(measure => measure.dimension(:length) == 1)
    else => true
  }
}

// In "$12 at the hotel" the name is a place, so "at" and "for" take a name only if it comes next.
fn Gap.is_short(self, operator: Operator) -> Bool {
  if operator is :at | :lasting and @right.measure() is none { return @between.is_empty() }
  @between.all(piece => words.is_filler(piece.first.text) or piece.meaning == :operator(:minus))
}

fn Gap.joins_like_amounts(self) -> Bool {
  right = @right.measure() else return false
  @left.any(
    piece => piece.has_units(
      left => left.belongs_with(right) or (left.has_money() and right.has_money())
    )
  )
}

// As in "price with tax" or "tax on subtotal".
fn Gap.is_between_names(self) -> Bool {
  @left.last()?.has_unknown_units() == true and @right.has_unknown_units()
}

// As in "2 months of rent".
fn Gap.is_spell_of_rate(self) -> Bool {
  @right.may_be_rate() and @left.last()?.measure()?.dimension(:time) == 1
}

// As in "2 rooms for 3 nights at $120 a night".
fn Gap.is_priced_later(self) -> Bool {
  extent = @right.measure() else return false
  @after.any(piece => piece.has_units(rate => rate.is_per(extent)))
}
