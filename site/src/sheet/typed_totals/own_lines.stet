// A typed total with costs of its own above it stands for those, whether or not it matches them.
part of typed_totals

fn TypedTotal.as_total_from(self, first_line: Size) -> Contents? {
  spec sort = @amount.measure.sort()
  claim if succeeds {
    covers_costs_from(result else Contents {}, sort, @above, first_line)
  }

  var parts = List<Entry>(), costs = Set<Size>()
  for line in first_line..@above.size {
    invariant every done in first_line..line {
      if is_plain_cost(@above[done], sort) { costs.has(done) and not parts.is_empty() }
    }

    invariant every later, part in parts {
      part.line < line and every earlier in 0..later { parts[earlier].line < part.line }
    }

    part = @entry(line) else continue
    if part.restates_lines_from(@section_start) or @above[line].line.is_uncounted { continue }
    if part.contents.form == :extended { costs.add(line) }
    parts.push(part)
  }

  if parts.is_empty() { return none }

  // A grand total of earlier sections is one of its lines only if it has no others.
  has_others = parts.any(part => not @above[part.line].is_total())
  own = parts.filter(part => not (has_others and @above[part.line].is_total()))
  due = sum_of(own, first_line, @amount.measure)
  contents = if due is some(sum) and @equals(sum.quantity) {
    sum.contents
  } else {
    all_of(parts).mismatched(due.map(sum => @mismatch(sum.quantity)))
  }

  // It also stands for the lines that others replace, and the discounts that they take away.
  Contents { ..contents, totaled: contents.totaled.union(costs), form: :same }
}

fn all_of(parts: [Entry]) -> Contents {
  var contents = Contents { form: :same }
  for part in parts { contents.count(part.line, part.contents) }
  contents
}
