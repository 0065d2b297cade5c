// Reads "$800 with tax at 8%" as "$800 with 8% tax". In "$1000 loan at 5%", where nothing joins the
// noun to the price, "at" takes a part of it.
import ../mistake { Mistake }
import ../pieces/piece { Piece }
import ../scope { Scope }
import ../vocabulary/words
import ./joined_discounts { discount_word_in, is_discount }

pub fn with_trailing_percentages_joined(take pieces: List<Piece>, scope: Scope) -> List<Piece> {
  for at in 0..pieces.size {
    if pieces[at].meaning != :operator(:at) { continue }
    share = percentage_after(pieces, at, scope) else continue
    link = link_to_noun(pieces[..at], scope) else continue
    if not pieces[..link].any(may_be_price) { continue }

    joint = ruling_link(pieces[..link], pieces[link]) else link
    if pieces[link].first.text == "," {
      // An earlier "plus" is still waiting for the percentage in "$800 plus fees, tax at 8%".
      if joint < link { continue }
      fail Mistake.unjoined_percentage
    }

    pieces[share].discount_word = discount_word_in(pieces[link + 1..at])
    for passed in joint + 1..=at { pieces[passed].meaning = :word }
    pieces[joint].joins_later_percentage = pieces[joint].meaning is :operator(_)
  }

  pieces
}

// One that's a discount by itself, as in "now at 20% off", needs no noun.
fn percentage_after(pieces: [Piece], at: Size, scope: Scope) -> Size? {
  share = at + 1 + (try pieces[at + 1..].find_where(piece => not is_filler(piece)))
  if is_percentage(pieces[share], scope) and not is_discount(pieces[share]) { share } else { none }
}

// Finds the joining word or the comma before the words that these pieces end with.
fn link_to_noun(pieces: [Piece], scope: Scope) -> Size? {
  var has_noun = false
  for at, piece in reverse pieces {
    if has_noun and (is_joining_word(piece) or piece.first.text == ",") {
      return if uses_a_name(piece, pieces[at + 1..], scope) { none } else { at }
    }

    if not is_name(piece) and not may_be_in_noun(piece) { return none }
    has_noun = has_noun or piece.is_word() or is_name(piece)
  }

  none
}

// A name is only a word in "plus tax at 8%", but it's an amount in "plus tax on sofa at 8%" and in
// "savings at 2% and bonds at 5%".
fn uses_a_name(link: Piece, noun: [Piece], scope: Scope) -> Bool {
  if not noun.any(is_name) { return false }
  if noun.any(piece => piece.meaning is :operator(_)) { return true }

  [name] = noun.filter(piece => not is_filler(piece)) else return false
  is_charge = words.is_charge(name.first.text) or is_discount(name) or is_percentage(name, scope)
  link.first.text is "and" | "plus" | "less" | "minus" and not is_charge
}

// An "and" or a comma may only go on with the noun of an earlier link, as it does in "including
// delivery and VAT at 20%". This finds that link among the pieces `before`.
fn ruling_link(before: [Piece], link: Piece) -> Size? {
  start = before.find_last_where(piece => piece.meaning is :operand(_)) else 0
  found = try match link.first.text {
    "and" =>
      before[start..].find_last_where(piece => is_joining_word(piece) and piece.first.text != "and")
    "," => before[start..].find_where(piece => piece.reaches_past_words())
    else => none
  }

  start + found
}

fn is_joining_word(piece: Piece) -> Bool {
  (piece.meaning is :operator(:plus | :minus) and not piece.is_sign())
    or (piece.is_word() and piece.first.text is "including" | "incl")
}

fn may_be_in_noun(piece: Piece) -> Bool {
  match piece.meaning {
    :word | :change(_) => true
    :operator(operator) =>
      operator != :at and (not piece.is_sign() or piece.first.is_joining_slash())
    else => false
  }
}

// A name's units aren't looked at, so that the line is read the same while that one is broken.
fn may_be_price(piece: Piece) -> Bool {
  piece.has_unknown_units() or piece.has_units(measure => measure.has_money())
}

fn is_percentage(piece: Piece, scope: Scope) -> Bool {
  piece.meaning is :operand(amount) and scope.measure_of(amount)?.is_just(:percent) == true
}

fn is_name(piece: Piece) -> Bool { piece.meaning is :operand(:name(_, _)) }
fn is_filler(piece: Piece) -> Bool { piece.meaning == :word and words.is_filler(piece.first.text) }
