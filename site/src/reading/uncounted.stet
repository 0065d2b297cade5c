// Takes "(not counted)" out of a line, so that the rest is read as if it had never been there.
import ./lines { heading_in }
import ./piece { Mark }
import ./tokens { Span, cut_comment, tokenize }

// `text` is what's left of a line without the `cuts`, which are stretches of the whole line.
pub data Remainder { text: Text, cuts: List<Span> }

pub fn without_not_counted(line: Str) -> Remainder {
  cuts = cuts_in(cut_comment(line).0)
  var text = "", start: Size = 0
  for cut in cuts {
    text.add(line[start..cut.start])
    start = cut.end
  }

  text.add(line[start..])
  Remainder { text, cuts }
}

const spaces = ascii_set(" ")

fn cuts_in(written: Str) -> List<Span> {
  may_have_one = written.has('(') and written.lower_ascii().contains("counted")
  if not may_have_one or heading_in(written) is not none { return [] }

  tokens = tokenize(written)
  var cuts = List<Span>()
  for at in 0..tokens.size {
    [open, first, second, close, ..] = tokens[at..] else break
    if (open.text, first.text, second.text, close.text) is not ("(", "not", "counted", ")") {
      continue
    }

    // This leaves one space in the name "box (not counted) price".
    Span { start, end } = open.span.through(close.span)
    follows_space = written[..start].ends_with(" ")
    cuts.push(Span {
      start,
      end: if follows_space { written.bytes.skip(end, spaces) } else { end },
    })
  }

  cuts
}

// Turns the marks on its text into those of the whole line. One that a cut runs through is split.
pub fn Remainder.marks_on_line(self, marks: [Mark]) -> List<Mark> {
  var moved = List<Mark>(), start: Size = 0, shift: Size = 0
  for cut in @cuts {
    end = cut.start - shift
    moved.extend(marks_within(marks, Span { start, end }, shift))
    moved.push(Mark { span: cut, role: :uncounted })
    start = end
    shift = cut.end - end
  }

  moved + marks_within(marks, Span { start, end: @text.size }, shift)
}

// The parts of some marks that are within a stretch, moved along by `shift` bytes.
fn marks_within(marks: [Mark], stretch: Span, shift: Size) -> List<Mark> {
  var parts = List<Mark>()
  for mark in marks[marks.partition_point(mark => mark.span.end <= stretch.start)..] {
    (start, end) = (max(mark.span.start, stretch.start), min(mark.span.end, stretch.end))
    if start >= end { break }
    parts.push(Mark { span: Span { start: start + shift, end: end + shift }, role: mark.role })
  }

  parts
}
