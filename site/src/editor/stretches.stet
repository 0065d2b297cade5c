// Cuts a line into the stretches that are drawn in different colors.
import ../reading/lines { Line }
import ../reading/piece { Role }

// A stretch with no role was ignored.
pub data Stretch { text: Text, role: Role? }

pub fn stretches_of(line: Line) -> List<Stretch> {
  var stretches = List<Stretch>(), at: Size = 0
  for mark in line.marks {
    stretches.push(Stretch { text: line.text[at..mark.span.start], role: none })
    stretches.push(Stretch { text: line.text[mark.span.start..mark.span.end], role: mark.role })
    at = mark.span.end
  }

  stretches.push(Stretch { text: line.text[at..], role: none })
  stretches.filter(stretch => not stretch.text.is_empty())
}
