// Takes "(not counted)" out of a line, so that the rest is read as if it had never been there.
import ../highlight { Highlight }
import ../labels { heading_in }
import ./tokens { Span, cut_comment, tokenize }

// `text` is what's left of a line without the `cuts`, which are stretches of the whole line.
pub data Remainder { text: Text, cuts: List<Span> }

pub fn without_not_counted(line: Str) -> Remainder {
  cuts = cuts_in(cut_comment(line).0)
  var text = "", start: Size = 0
  for cut in cuts {
    text.add(line[start..cut.start])
    start = cut.end
  }

  text.add(line[start..])
  Remainder { text, cuts }
}

const spaces = ascii_set(" ")

fn cuts_in(written: Str) -> List<Span> {
  may_have_one = written.has('(') and written.lower_ascii().contains("counted")
  if not may_have_one or heading_in(written) is not none { return [] }

  tokens = tokenize(written)
  var cuts = List<Span>()
  for at in 0..tokens.size {
    [open, first, second, close, ..] = tokens[at..] else break
    if (open.text, first.text, second.text, close.text) is not ("(", "not", "counted", ")") {
      continue
    }

    // This leaves one space in the name "box (not counted) price".
    Span { start, end } = open.span.through(close.span)
    follows_space = written[..start].ends_with(" ")
    cuts.push(Span {
      start,
      end: if follows_space { written.bytes.skip(end, spaces) } else { end },
    })
  }

  cuts
}

// Turns the highlights on its text into those of the whole line. One that a cut runs through is
// split.
pub fn Remainder.highlights_on_line(self, highlights: [Highlight]) -> List<Highlight> {
  var moved = List<Highlight>(), start: Size = 0, shift: Size = 0
  for cut in @cuts {
    end = cut.start - shift
    moved.extend(highlights_within(highlights, Span { start, end }, shift))
    moved.push(Highlight { span: cut, role: :uncounted })
    start = end
    shift = cut.end - end
  }

  moved + highlights_within(highlights, Span { start, end: @text.size }, shift)
}

// The parts of some highlights that are within a stretch, moved along by `shift` bytes.
fn highlights_within(highlights: [Highlight], stretch: Span, shift: Size) -> List<Highlight> {
  var parts = List<Highlight>()
  for highlight in highlights[
    highlights.partition_point(highlight => highlight.span.end <= stretch.start)..
  ] {
    (start, end) = (max(highlight.span.start, stretch.start), min(highlight.span.end, stretch.end))
    if start >= end { break }
    parts.push(Highlight {
      span: Span { start: start + shift, end: end + shift },
      role: highlight.role,
    })
  }

  parts
}
