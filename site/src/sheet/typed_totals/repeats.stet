// A typed total with no lines of its own may be an earlier total, or earlier sections, over again.
part of typed_totals

fn TypedTotal.as_repeat_by_subject(self) -> Contents? {
  if @subject.is_empty() { return none }

  for line in reverse @section_start..@above.size {
    if @may_share_subject(@above[line]) and @entry(line) is some(same) and @equals(same.quantity) {
      return same.contents.by_name(line)
    }
  }

  none
}

// A line with no answer may not have been told to be a total yet.
fn TypedTotal.may_share_subject(self, row: Row) -> Bool {
  row.line.subject == @subject
    or (row.lacks_answer()
      and not row.is_total()
      and unicode.lower(row.line.text).contains("total"))
}

// It matches the last total, or the section so far, and no total of something else explains that.
fn TypedTotal.as_repeat_by_amount(self) -> Contents? {
  totals = @entries_between(@section_start, @above.size).filter(entry => @is_total(entry.line))
  has_rival =
    totals.any(total => @equals(total.quantity) and not @above[total.line].line.subject.is_empty())
  if has_rival and not @subject.is_empty() { return none }

  if totals.last() is some(last) and @equals(last.quantity) {
    return last.contents.by_name(last.line)
  }

  so_far = try @total_between(@section_start, @above.size)
  if @equals(so_far.quantity) { so_far.contents } else { none }
}

// It has an earlier section's heading and amount.
fn TypedTotal.as_repeat_of_section(self) -> Contents? {
  if @subject.is_empty() { return none }

  var end = @section_start
  for line in reverse 0..@section_start {
    if @above[line].line.content != :heading { continue }
    if @above[line].line.subject == @subject
        and @total_between(line + 1, end) is some(section)
        and @equals(section.quantity) {
      return section.contents
    }

    end = line
  }

  none
}

// To match just one earlier section may be chance, as when two days cost the same.
fn TypedTotal.as_repeat_of_all_sections(self) -> Contents? {
  if @section_start == 0 { return none }

  whole = try @total_between(0, @above.size)
  lines = whole.contents.totaled.keys()
  spans_sections = @above[try lines.min()..try lines.max()].any(row => row.line.content == :heading)
  if spans_sections and @equals(whole.quantity) { whole.contents } else { none }
}

// What some lines come to, if there are any.
fn TypedTotal.total_between(self, start: Size, end: Size) -> Sum? {
  var sum = RunningSum(start)
  for entry in reverse @entries_between(start, end) { _ = sum.add(entry) }
  sum.finished(@amount.measure)
}
