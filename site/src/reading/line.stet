// What reading makes of one line.
import ./formula { Formula }
import ./highlight { Highlight }
import ./mistake { Mistake }

pub type Content = prose | heading | calculation(Formula) | mistake(Mistake)

// A typed total is a line that gives a total in its own way, and doesn't ask the page for one.
pub type TotalKind =
  | of_lines(first_line: Size)  // "subtotal: $30" covers the lines from that one to its own.
  | of_names                    // "truck total = hire + fuel" covers only the lines that it names.
  | implied                     // So does "both = van + fuel", though nothing calls it a total.

pub data Line {
  text: Text,
  content: Content = :prose,
  // The name that it gives its answer.
  name: Text? = none,
  // The stretches that were used, in order. The rest was ignored.
  highlights: List<Highlight> = [],
  // This is none unless it's a typed total.
  total_kind: TotalKind? = none,
  // For a heading or a total, what it's of.
  subject: Text = "",
  // Whether it's negative already, as "$50 off" is.
  is_off: Bool = false,
  // Whether it's marked "(not counted)".
  is_uncounted: Bool = false,
  // Whether it could turn out to be a total that ends a subtotal, if it has no answer yet.
  may_be_total: Bool = false,
}

pub fn Line.is_called_total(self) -> Bool { @total_kind is some(:of_lines(_) | :of_names) }

pub fn Line.names(self, line: Size) -> Bool {
  @content is :calculation(formula) and formula.named_lines().has(line)
}

pub fn Line.uses_other_lines(self) -> Bool {
  @highlights.any(highlight => highlight.role is :name | :total)
}

// A line waits for any that it names, so one that doesn't name the `awaited` line is made to.
pub fn Line.wait_for(edit self, awaited: Size) {
  if not @names(awaited) {
    @content = :calculation(:name(awaited, "line {awaited + 1}"))
  }
}
