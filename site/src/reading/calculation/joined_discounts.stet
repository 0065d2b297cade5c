// "With" and "and" add, but not in "$800 with a 20% discount".
import ../mistake { Mistake }
import ../pieces/phrases { noun_among }
import ../pieces/piece { Piece }
import ../tokens/tokens { Token, text_at }
import ../vocabulary/words

// The word that makes a discount of the amount from `start` to `end`, such as "coupon" or "off".
pub fn discount_word_beside(tokens: [Token], start: Size, end: Size) -> Text? {
  before = if text_at(tokens, start - 1) == "of" { start - 2 } else { start - 1 }
  if words.is_discount(text_at(tokens, before)) {
    is_aside = [1, 2].any(back => sets_aside(text_at(tokens, before - back)))
    if not is_aside { return text_at(tokens, before) }
  }

  if text_at(tokens, end) == "off" { return "off" }
  noun = try noun_among(tokens[end..], word => words.is_discount(word) or sets_aside(word))
  if sets_aside(noun) { none } else { noun }
}

// The same for a percentage that comes after its noun, as in "student discount at 10%".
pub fn discount_word_in(noun: [Piece]) -> Text? {
  for piece in noun {
    if sets_aside(piece.first.text) { break }
    if words.is_discount(piece.first.text) or is_discount(piece) { return piece.first.text }
  }

  none
}

// The 8% isn't the discount in "8% tax after discount".
fn sets_aside(word: Str) -> Bool {
  word is "after" | "before" | "without" | "including" | "excluding" | "on" | "no" | "pre" | "post"
}

// A percentage is taken off. A sum of money could go either way, since a voucher may be a gift that
// was bought and a coupon may be negative already, so only a sign can add it.
pub fn with_discounts_taken_off(take run: List<Piece>) -> List<Piece> {
  if run.all(piece => piece.meaning == :operator(:plus) or is_discount(piece)) { return run }

  for at in 2..run.size {
    (link, amount) = (run[at - 1], run[at])
    is_off_the_next = run.get(at + 1)?.meaning == some(:operator(:off))
    if link.meaning is not :operator(:plus | :at) or not is_discount(amount) or is_off_the_next {
      continue
    }

    // A refund may only be promised, as in "$500 with a 50% refund if we cancel".
    is_cut = amount.is_percentage() and amount.discount_word?.starts_with("refund") != true
    if is_cut and not run[at - 2].is_percentage() {
      run[at - 1].meaning = :operator(:minus)
    } else if link.meaning == :operator(:plus) and not link.is_sign() {
      fail Mistake.added_discount
    }
  }

  run
}

pub fn is_discount(piece: Piece) -> Bool {
  piece.discount_word is not none
    or (piece.meaning is :operand(:name(_, name)) and words.is_discount_name(name))
}
