// What a line can refer to: the names above it, and the totals of its section.
import ../amounts/measure { Measure }
import ../amounts/number { Number }
import ../amounts/quantity { Quantity }
import ../amounts/range { Range }
import ./formula { Formula, Level, Total }
import ./pieces/phrases { Phrase }
import ./tokens/tokens { Token, text_at, tokenize }
import ./vocabulary/words

// A longer label is a sentence, and looking for it at every word would be slow.
const max_name_words = 10

// It `is_doubtful` if it may turn out not to be a name, once its line has an answer.
pub data Name { text: Text, line: Size, is_doubtful: Bool = false }

pub type Scope {
  pub readonly heading: Text = "",
  // The headings of the sections that are over, by their first few words.
  past_headings: Map<Text, Text> = Map(),
  names: Map<Text, Name> = Map(),
  first_words: Set<Text> = Set(),
  longest_name: Size = 0,
  section_start: Size = 0,
  subtotal_start: Size = 0,
  total_lines: Map<Level, Size> = Map(),
  // The lines that may turn out not to be totals.
  doubtful_totals: Set<Size> = Set(),
  has_doubtful_names: Bool = false,
  // The lines that are negative for being written as "$50 off".
  off_lines: Set<Size> = Set(),
  // The units of the answers that the line being read mentions.
  measures: Map<Size, Measure> = Map(),
}

pub fn Scope.new() -> Scope { Scope {} }

// Names match whatever their case and spacing.
pub fn key_of(tokens: [Token]) -> Text { tokens.map(token => token.spelling()).join(" ") }

// A name that's given again means the newer line from there on.
pub fn Scope.define(edit self, name: Name) {
  tokens = tokenize(name.text)
  if tokens.size > max_name_words { return }

  key = key_of(tokens)
  is_doubtful = name.is_doubtful and @names.get(key)?.is_doubtful != false
  @names[key] = Name { ..name, is_doubtful }
  @has_doubtful_names = @has_doubtful_names or is_doubtful
  if tokens.first() is some(first) { @first_words.add(first.text) }
  @longest_name = max(@longest_name, tokens.size)
}

// It reads these tokens just as the whole scope does, and is quick to make however long the note
// is.
pub fn Scope.narrowed_to(self, tokens: [Token]) -> Scope {
  var narrow = Scope { ..self, names: Map(), first_words: Set(), doubtful_totals: Set() }
  for name in @names_among(tokens) { narrow.define(name) }
  narrow
}

pub fn Scope.without(take self, names: [Name]) -> Scope {
  for name in names { _ = @names.swap_remove(key_of(tokenize(name.text))) }
  self
}

pub fn Scope.all_names(self) -> List<Name> { @names.values() }

// The longest name that begins at a token.
pub fn Scope.name_at(self, tokens: [Token], at: Size) -> Phrase<Name>? {
  for end in reverse at + 1..=@furthest_name_end(tokens, at) {
    if @names.get(key_of(tokens[at..end])) is some(name) {
      return Phrase { value: name, next: end }
    }
  }

  none
}

fn Scope.furthest_name_end(self, tokens: [Token], at: Size) -> Size {
  if @first_words.has(text_at(tokens, at)) { min(at + @longest_name, tokens.size) } else { at }
}

// The lines whose names are among some tokens, and the latest totals if those speak of a total.
pub fn Scope.lines_mentioned(self, tokens: [Token]) -> List<Size> {
  speaks_of_total = tokens.any(token => words.total(token.text) is not none)
  totals: List<Size> = if speaks_of_total { @total_lines.values() } else { [] }
  totals + @names_among(tokens).map(name => name.line)
}

pub fn Scope.doubtful_names_among(self, tokens: [Token]) -> List<Name> {
  if @has_doubtful_names { @names_among(tokens).filter(name => name.is_doubtful) } else { [] }
}

pub fn Scope.names_among(self, tokens: [Token]) -> List<Name> {
  var found = List<Name>()
  for at in 0..tokens.size {
    for end in at + 1..=@furthest_name_end(tokens, at) {
      if @names.get(key_of(tokens[at..end])) is some(name) { found.push(name) }
    }
  }

  found
}

pub fn Scope.note_off(edit self, line: Size) { @off_lines.add(line) }
pub fn Scope.is_off(self, line: Size) -> Bool { @off_lines.has(line) }

pub fn Scope.forget_measures(edit self) { @measures.clear() }
pub fn Scope.note_measure(edit self, line: Size, measure: Measure) { @measures[line] = measure }
pub fn Scope.measure_of_line(self, line: Size) -> Measure? { @measures.get(line) }

pub fn Scope.supposing(take self, lines: [Size], measure: Measure) -> Scope {
  for line in lines { @note_measure(line, measure) }
  self
}

// The kind of units that a formula will have, where that's plain without working it out.
pub fn Scope.measure_of(self, formula: Formula) -> Measure? {
  match formula {
    :amount(quantity) => quantity.measure
    :name(line, _) => @measure_of_line(line)
    :total(total) => total.measure
    :changed(inner, :convert(measure)) => if measure.is_count() {
      (try @measure_of(inner)).with_period(measure)
    } else {
      measure
    }
    :changed(inner, _) | :operation(inner, :plus | :minus, _) | :operation(_, :off, inner) =>
      @measure_of(inner)
    :operation(first, operator, second) => {
      (left, right) = (try @measure_of(first), try @measure_of(second))
      match operator {
        :times | :of | :lasting => left.times(right)
        :at if left.is_count() or right.is_per(left) => left.times(right)
        :over | :split => left.times(right.power(-1))
        :power if left.is_plain() => left
        else => none
      }
    }
  }
}

// The same, even where it takes working out whether an "at" multiplies or divides.
pub fn Scope.worked_measure_of(self, formula: Formula) -> Measure? {
  match formula {
    :changed(inner, change) => @measure_of(:changed(:amount(try @one_of(inner)), change))
    :operation(first, operator, second) => {
      (left, right) = (try @one_of(first), try @one_of(second))
      if operator == :at {
        return (left.at(right) catch _ { return none }).measure
      }

      @measure_of(:operation(:amount(left), operator, :amount(right)))
    }
    else => @measure_of(formula)
  }
}

fn Scope.one_of(self, formula: Formula) -> Quantity? {
  Quantity { size: Range(Number(1)), measure: try @worked_measure_of(formula) }
}

// Whether multiplying by it takes only a part, as "20%" and "half" do.
pub fn Scope.is_share(self, factor: Formula) -> Bool {
  @measure_of(factor)?.is_just(:percent) == true
    or (factor is :amount(written) and written.is_share())
}

pub fn Scope.begin_section(edit self, heading: Str, line: Size) {
  if @section_total() is some(name) { @define(name) }
  @past_headings[short_key_of(@heading)] = @heading
  _ = @past_headings.swap_remove(short_key_of(heading))
  @heading = heading
  @section_start = line + 1
  @subtotal_start = line + 1
  @total_lines.retain((level, _) => level == :grand)
}

// This is "truck hire" for "1. Truck hire (3 days)".
fn short_key_of(heading: Str) -> Text {
  tokens = tokenize(heading)
  rest = tokens[(tokens.find_where(token => token.kind == :word) else tokens.size)..]
  key_of(rest[..(rest.find_where(token => token.kind == :sign) else rest.size)])
}

// The heading of an earlier section, if some tokens end by calling it that.
pub fn Scope.past_heading_ending(self, tokens: [Token]) -> Text? {
  for start in max(tokens.size - max_name_words, 0)..tokens.size {
    if @past_headings.get(key_of(tokens[start..])) is some(heading) { return heading }
  }

  none
}

// Once its section is over, the total under "# Packing" is called "Packing total".
fn Scope.section_total(self) -> Name? {
  if @heading.is_empty() { return none }
  line = try @total_line(:section)
  Name { text: "{@heading} total", line, is_doubtful: @doubtful_totals.has(line) }
}

pub fn Scope.note_total(edit self, level: Level, line: Size) {
  @total_lines[level] = line
  @end_subtotal(line)
}

// Whatever would refer to the line if it's a total, or cover it if it isn't, will wait for it.
pub fn Scope.note_doubtful_total(edit self, level: Level, line: Size) {
  @total_lines[level] = line
  @doubtful_totals.add(line)
}

pub fn Scope.end_subtotal(edit self, line: Size) { @subtotal_start = line + 1 }

// The latest line that's just this kind of total, which "8% of subtotal" refers to.
pub fn Scope.total_line(self, level: Level) -> Size? { @total_lines.get(level) }

pub fn Scope.total(self, level: Level) -> Total {
  first_line = match level {
    :subtotal => @subtotal_start
    :section => @section_start
    :grand => 0
  }

  Total { level, first_line }
}
