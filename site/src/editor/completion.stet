// Finds the names that could finish what's being typed.
import unicode
import ../reading/labels { heading_in }
import ../reading/scope { Name, key_of }
import ../reading/tokens/tokens { Token, cut_comment, text_at, tokenize }
import ../reading/vocabulary/words

const max_offers = 8

// The name would replace the last `typed_size` bytes before the caret. It's `is_expected` if it
// comes after a sign, where a word can hardly be anything but a name.
pub data Offer { name: Name, typed_size: Size, is_expected: Bool }

// `before` and `after` are the parts of a line on each side of the caret.
pub fn offers_for(before: Str, after: Str, names: [Name]) -> List<Offer> {
  tokens = tokenize(before)
  is_at_word_end = tokens.last() is some(last)
    and last.kind != :sign
    and last.span.end == before.size
    and unicode.split_prefix_where(after, unicode.is_word_char).0.is_empty()
  is_in_comment = cut_comment(before).1 is not none
  if not is_at_word_end or is_in_comment or heading_in(before) is not none { return [] }

  var offers = names.filter_map(name => offer_of(name, tokens))
  offers.sort_by(offer => (-offer.typed_size, not is_begun(offer, before), -offer.name.line))

  // Once a whole name has been typed, a longer one is only a suggestion.
  if offers.first_where(offer => is_typed_out(offer, before)) is some(whole) {
    offers = offers
      .filter(offer => offer.typed_size >= whole.typed_size and offer != whole)
      .map(offer => Offer { ..offer, is_expected: false })
  }

  offers.truncate(max_offers)
  offers
}

// A name is offered for its beginning, or for the beginning of any of its words.
fn offer_of(name: Name, tokens: [Token]) -> Offer? {
  key = " {key_of(tokenize(name.text))}"
  for start in max(tokens.size - key.words().list().size, 0)..tokens.size {
    typed = key_of(tokens[start..])
    if tokens[start].kind != :word or not key.contains(" {typed}") { continue }

    // A word after a number is its unit, and one letter of prose is too little to go on.
    previous = tokens[..start].last()
    is_expected =
      start > 1 and previous?.kind == :sign and calls_for_operand(text_at(tokens, start - 1))
    if previous?.kind == :number or (typed.char_count() < 2 and not is_expected) { continue }

    return Offer {
      name,
      typed_size: tokens[tokens.size - 1].span.end - tokens[start].span.start,
      is_expected,
    }
  }

  none
}

fn calls_for_operand(sign: Str) -> Bool { sign is "=" | "(" or words.operator(sign) is not none }

fn Offer.typed(self, before: Str) -> Text { unicode.lower(before[before.size - @typed_size..]) }

fn is_begun(offer: Offer, before: Str) -> Bool {
  unicode.lower(offer.name.text).starts_with(offer.typed(before))
}

fn is_typed_out(offer: Offer, before: Str) -> Bool {
  unicode.lower(offer.name.text) == offer.typed(before)
}
