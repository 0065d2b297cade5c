// Cuts a line into the stretches that are drawn in different colors.
import ../reading/highlight { Role }
import ../reading/line { Line }

// A stretch with no role was ignored.
pub data Stretch { text: Text, role: Role? }

pub fn stretches_of(line: Line) -> List<Stretch> {
  var stretches = List<Stretch>(), at: Size = 0
  for highlight in line.highlights {
    stretches.push(Stretch { text: line.text[at..highlight.span.start], role: none })
    stretches.push(Stretch {
      text: line.text[highlight.span.start..highlight.span.end],
      role: highlight.role,
    })

    at = highlight.span.end
  }

  stretches.push(Stretch { text: line.text[at..], role: none })
  stretches.filter(stretch => not stretch.text.is_empty())
}
