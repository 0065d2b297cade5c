// Takes apart the start of a line: a heading's #, a bullet, or a label such as "truck hire:".
import unicode
import ./pieces/meanings { pieces_of }
import ./scope { Scope }
import ./tokens/tokens { Token }
import ./vocabulary/dashes
import ./vocabulary/words

// "#1 priority" isn't a heading.
pub fn heading_in(line: Str) -> Str? {
  (hashes, rest) = unicode.split_prefix_where(line.trim(), char => char == '#')
  if hashes.is_empty() or (not rest.is_empty() and rest[0].is_digit()) { return none }
  unicode.trim(rest)
}

// Drops a leading "- ", "* " or "1. ".
pub fn without_bullet(tokens: [Token]) -> [Token] {
  match tokens {
    [bullet, next, ..] if is_bullet(bullet.text) and not bullet.span.touches(next.span) =>
      tokens[1..]
    [count, stop, _, ..] if count.kind == :number and stop.text is "." | ")" => tokens[2..]
    else => tokens
  }
}

fn is_bullet(sign: Str) -> Bool { dashes.kind_of(sign) == :hyphen or sign is "*" | "•" }

// Splits "truck hire: $120" or "rate = 4%" at its sign. A line with no label is all body.
pub fn split_label(tokens: [Token]) -> ([Token], [Token]) {
  sign = tokens.find_where(token => token.text is ":" | "=") else return (tokens[..0], tokens)
  (label, body) = (tokens[..sign], tokens[sign + 1..])
  if is_label(label, body) { (label, body) } else { (tokens[..0], tokens) }
}

fn is_label(label: [Token], body: [Token]) -> Bool {
  if not label.any(token => token.kind == :word) { return false }
  if not has_only_signs_of_a_label(label) { return false }

  // These ask for an answer, as "Total:" and "5 miles in km =" do.
  not (body.is_empty()
    and label.any(
      token => token.kind == :number
        or words.is_conversion(token.text)
        or words.total(token.text) is not none
    ))
}

// "2-3 movers:" describes its line, as "2 movers:" does.
fn has_only_signs_of_a_label(label: [Token]) -> Bool {
  signs =
    label.filter(token => token.kind == :sign and token.text is not "&" | "," | "(" | ")" | ".")
  if signs.is_empty() { return true }
  if signs.any(sign => not dashes.can_join_range(sign.text)) { return false }

  pieces = pieces_of(label, Scope())
  signs.all(
    sign => pieces[pieces.partition_point(piece => piece.span.end < sign.span.end)].is_range()
  )
}
