// While a line that a typed total goes by has no answer, what that total stands for is in doubt.
// The search then fails with a Doubt, and the contents are only a guess that makes totals wait.
part of typed_totals

// What a total stands for turns on this line, which has no answer.
data Doubt { line: Size }

// A later total only has to know whether it could stand for any line that it covers, so
// this goes back just as far as the last line with a calculation, or to `first_line`.
fn contents_in_doubt(doubt: Doubt, above: [Row], first_line: Size) -> Contents {
  claim every line in first_line..above.size {
    above[line].outcome is :blank
      or standing_of(above[line]) != :ordinary
      or result.totaled.has(line)
  }

  last = above.find_last_where(may_be_covered) else first_line
  var totaled: Set<Size> = Set.of([above.size])
  for line in min(first_line, last)..above.size {
    if may_be_covered(above[line]) { totaled.add(line) }
  }

  Contents { totaled, doubt: doubt.line }
}

fn may_be_covered(row: Row) -> Bool { row.outcome is not :blank and standing_of(row) == :ordinary }

// A doubt in its own section leaves open whether it matches its lines, too.
fn TypedTotal.with_match_in_doubt(self, doubt: Doubt, first_line: Size) -> Contents {
  Contents { ..contents_in_doubt(doubt, @above, first_line), mismatch: @mismatch(none) }
}
