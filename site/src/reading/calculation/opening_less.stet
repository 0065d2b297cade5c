// A line that begins with "less" or "minus" is a deduction, whatever comes before its amount.
import ../formula { Formula }
import ../mistake { Mistake }
import ../scope { Scope }
import ../tokens/tokens { Token, text_at }
import ../vocabulary/words
import ./finding { Found, find }
import ./parser { deduction_of, parse_deduction }

// The first of a line's tokens, if that makes it a deduction.
pub fn deducting_word(line: [Token]) -> Token? {
  is_comparison = text_at(line, 0) == "less" and text_at(line, 1) is "than" | "expensive"
  if words.is_deduction(text_at(line, 0)) and not is_comparison { line[0] } else { none }
}

// The tokens begin with the line's deducting `word`, unless that's in a label or before an =.
pub fn find_deduction(word: Token, tokens: [Token], scope: Scope, is_equation: Bool) -> Found? {
  has_word = tokens.first() == word
  if has_word and find_opened_by(word, tokens, scope, is_equation) is some(found) {
    return Found { ..found, formula: parse_deduction(found.run, scope) else found.formula }
  }

  rest = if has_word { tokens[1..] } else { tokens }
  found = try (find(rest, scope, is_equation) else only_name_in(tokens, scope))
  Found { ..found, formula: deducted(found.formula, scope) }
}

// Straight before an amount or a name, the word is part of the calculation, and is refused wherever
// a minus would be. That mustn't make a count the rival of its price, as in "less 2 lamps $50".
fn find_opened_by(word: Token, tokens: [Token], scope: Scope, is_equation: Bool) -> Found? {
  found = try (find(tokens, scope, is_equation) catch :unrelated_amounts { none })
  if found.run[0].first == word and found.run[0].meaning == :change(:negate) { found } else { none }
}

// In any other line, the name in "store coupon from Ikea" would be only a word.
fn only_name_in(tokens: [Token], scope: Scope) -> Found? {
  for at in 0..tokens.size {
    name = scope.name_at(tokens, at) else continue
    if not scope.names_among(tokens[name.next..]).is_empty() { fail Mistake.unrelated_amounts }
    return find(tokens[at..name.next], scope, false)
  }

  none
}

// A change such as "in km" comes after the deduction, as it does after a minus.
fn deducted(formula: Formula, scope: Scope) -> Formula {
  if formula is :changed(inner, change) and change != :negate {
    return :changed(deducted(inner, scope), change)
  }

  deduction_of(formula, scope)
}
