// A line that begins with "less" or "minus" is a deduction, whatever comes before its amount.
import ./finding { Found, find }
import ./formula { Formula }
import ./highlight { Highlight }
import ./mistake { Mistake }
import ./parser { total_line_for }
import ./scope { Scope }
import ./tokens { Token, text_at }
import ./words

// The first of a line's tokens, if that makes it a deduction.
pub fn deducting_word(line: [Token]) -> Token? {
  is_comparison = text_at(line, 0) == "less" and text_at(line, 1) is "than" | "expensive"
  if words.is_deduction(text_at(line, 0)) and not is_comparison { line[0] } else { none }
}

// The tokens begin with the line's deducting `word`, unless that's in a label or before an =.
pub fn find_deduction(word: Token, tokens: [Token], scope: Scope, is_equation: Bool) -> Found? {
  has_word = tokens.first() == word
  if has_word and find_with_minus(tokens, scope, is_equation) is some(found) {
    return Found { ..found, formula: deducted(found.formula, scope, has_minus: true) }
  }

  rest = if has_word { tokens[1..] } else { tokens }
  found = try (find(rest, scope, is_equation) else only_name_in(tokens, scope))
  Found { ..found, formula: deducted(found.formula, scope) }
}

// Straight before an amount or a name, the first token is its minus. That mustn't make a count
// the rival of its price, as it would in "less 2 lamps $50".
fn find_with_minus(tokens: [Token], scope: Scope, is_equation: Bool) -> Found? {
  found = try (find(tokens, scope, is_equation) catch :unrelated_amounts { none })
  if found.highlights[0] == Highlight { span: tokens[0].span, role: :operator } {
    found
  } else {
    none
  }
}

// In any other line, the name in "store coupon from Ikea" would be only a word.
fn only_name_in(tokens: [Token], scope: Scope) -> Found? {
  for at in 0..tokens.size {
    name = scope.name_at(tokens, at) else continue
    if not scope.names_among(tokens[name.next..]).is_empty() { fail Mistake.unrelated_amounts }
    return find(tokens[at..name.next], scope, false)
  }

  none
}

// If it `has_minus`, the line's first word was read as one. A change such as "in km" comes after
// the deduction, as it does after a minus.
fn deducted(formula: Formula, scope: Scope, has_minus: Bool = false) -> Formula {
  if formula is :changed(inner, change) and change != :negate {
    return :changed(deducted(inner, scope, has_minus: has_minus), change)
  }

  whole = if has_minus { without_minus(formula) else return formula } else { formula }
  if whole is :changed(:amount(_), :negate) { return whole }
  :changed(total_line_for(whole, scope) else whole, :deduct)
}

// This is none if the minus is only a part's, as it is in "minus 5 + 8".
fn without_minus(formula: Formula) -> Formula? {
  match formula {
    :changed(inner, :negate) => inner
    :operation(left, operator, right) if operator is not :plus | :minus | :off =>
      :operation(try without_minus(left), operator, right)
    else => none
  }
}
