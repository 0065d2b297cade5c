// Turns a run of pieces into a formula, in the usual order of operations.
import ../formula { Formula, Operator }
import ../pieces/piece { Piece }
import ../scope { Scope }
import ../vocabulary/words

type Parser { run: [Piece], scope: read Scope, at: Size = 0 }

// The run has to be well formed, with an operand on each side of every operator.
pub fn parse(run: [Piece], scope: Scope) -> Formula {
  var parser = Parser { run, scope }
  var formula = parser.expression(0)

  // A change such as "in km" applies to all that's before it.
  while run.get(parser.at)?.meaning is some(:change(change)) {
    parser.at += 1
    formula = parser.continued(:changed(formula, change), 0)
  }

  formula
}

// Parses a run that begins with "less" or "minus" as a deduction of all the rest. This is none if a
// sum, an "off" or a change leaves that word as only the first amount's minus, as in "minus 5 + 8".
pub fn parse_deduction(run: [Piece], scope: Scope) -> Formula? {
  var parser = Parser { run, scope, at: 1 }
  var whole = parser.expression(Operator.power.precedence)
  while run.get(parser.at)?.meaning is some(:operator(operator)) {
    if operator is :plus | :minus | :off { return none }
    parser.at += 1
    right = parser.expression(operator.precedence + 1)
    whole = :operation(whole, operator, right)
  }

  var formula = deduction_of(whole, scope)
  for piece in run[parser.at..] {
    :change(change) = piece.meaning else return none
    formula = :changed(formula, change)
  }

  formula
}

pub fn deduction_of(take whole: Formula, scope: Scope) -> Formula {
  if whole is :changed(:amount(_), :negate) { return whole }
  :changed(total_line_for(whole, scope) else whole, :deduct)
}

// Reads as far as the first operator whose precedence is below `least`.
fn Parser.expression(edit self, least: Int) -> Formula {
  left = @operand()
  @continued(left, least)
}

fn Parser.continued(edit self, take start: Formula, least: Int) -> Formula {
  var left = start
  while @run.get(@at)?.meaning is some(:operator(operator)) and operator.precedence >= least {
    @at += 1
    right =
      @expression(if operator == :power { operator.precedence } else { operator.precedence + 1 })
    left = @joined(left, operator, right)
  }

  left
}

// "Less 2 * coupon" takes two coupons away, where -2 times a coupon would only be a new amount.
fn Parser.joined(self, take left: Formula, operator: Operator, take right: Formula) -> Formula {
  if operator is :times | :of | :at
      and left is :changed(factor, :negate)
      and right is :name(line, name)
      and (words.is_discount_name(name) or @scope.is_off(line)) {
    return :changed(:operation(factor, operator, right), :negate)
  }

  :operation(left, operator, right)
}

fn Parser.operand(edit self) -> Formula {
  meaning = @run[@at].meaning
  @at += 1
  if meaning == :change(:negate) {
    return :changed(@expression(Operator.power.precedence), :negate)
  }

  :operand(written) = meaning else panic("a run has an operand after each operator")
  formula = if @run.size == 1 { written } else { total_line_for(written, @scope) else written }
  if @run.get(@at)?.meaning is some(:units(measure)) {
    @at += 1
    return :changed(formula, :convert(measure))
  }

  formula
}

// "subtotal" by itself adds up afresh, but in "8% of subtotal" it means the subtotal above.
fn total_line_for(formula: Formula, scope: Scope) -> Formula? {
  :total(total) = formula else return none
  if total.measure is not none { return none }
  :name(try scope.total_line(total.level), total.level.text)
}
