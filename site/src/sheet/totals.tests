import ../amounts/unit { Unit }

fn entry(line: Size, count: Int, contents: Contents = Contents {}, unit: Unit = :dollar) -> Entry {
  Entry { line, quantity: Quantity(Range(Number(count)), Measure(unit)), contents }
}

fn subtotal_of(lines: [Size]) -> Contents { Contents { totaled: Set.of(lines), form: :same } }

fn counted_lines(entries: [Entry], first_line: Size = 0) -> List<Size> {
  choose(entries, first_line, Measure(:dollar)).counted.map(counted => counted.line).sorted()
}

test "a total counts the lines, and not their subtotal" {
  entries = [entry(0, 10), entry(1, 20), entry(2, 30, contents: subtotal_of([0, 1])), entry(3, 5)]
  total = choose(entries, 0, Measure(:dollar)).sum(Measure(:dollar))
  expect total.quantity.size == Range(Number(35)) and total.contents == subtotal_of([0, 1, 3])
}

test "a line that adds to a subtotal is counted in its place, and a multiple of one isn't" {
  with_tax = subtotal_of([0]).plus(Contents {})
  expect counted_lines([entry(0, 10), entry(1, 11, contents: with_tax)]) == [1]

  doubled = each(subtotal_of([0]).reworked(), subtotal_of([0]).plus(subtotal_of([0])))
  expect counted_lines([entry(0, 10), entry(1, 20, contents: doubled)]) == [0]
}

test "another section's subtotal is counted once, however often it's named" {
  named = subtotal_of([0]).by_name(1)
  expect counted_lines(
    [entry(3, 10, contents: named), entry(4, 10, contents: named)],
    first_line: 3,
  ) == [4]
}

test "two lines that both add to one subtotal have no total" {
  more = subtotal_of([0]).plus(Contents {})
  expect counted_lines([
    entry(0, 10),
    entry(1, 11, contents: more),
    entry(2, 12, contents: more),
  ]) fails Overlap { earlier: 1, later: 2 }
}

fn input(line: Size, count: Int, unit: Unit = :dollar) -> Input {
  Input { line, answer: Answer(Quantity(Range(Number(count)), Measure(unit))) }
}

test "a total is of money if there is any, and never picks between miles and hours" {
  (miles, hours) = (input(0, 5, unit: :mile), input(1, 3, unit: :hour))
  expect main_measure([miles, hours, input(2, 9)], 0) == Measure(:dollar)
  expect main_measure([miles, hours], 0) fails Mixture { .. }
  expect main_measure([input(0, 9), input(1, 9, unit: :euro)], 0) fails Mixture { .. }
  expect main_measure([], 0) is none
}
