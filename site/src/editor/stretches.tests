import random
import ../sheet/sheet { calculate }

const vocabulary = """
  a: b = a b x van é İ 0 2 200 ½ $ $4 8% % days miles ° ft sq h each monthly + - * / ^ ( ) , . //
  at for of off and in per on with by less half twice rounded split total March one
  twenty hundred thirds quarter subtotal ' " ” ‘ (not_counted)
  """

test "the stretches of a jumbled line are that line, with nothing lost or repeated" {
  var rng = random.new(7)
  choices = vocabulary.words().list().map(word => word.replace("_", " "))
  for _ in 0..10_000 {
    var note = "a: $3\nb = 2 days\n"
    for _ in 0..rng.below(14) {
      note += choices[rng.below(choices.size)] + if rng.below(4) > 0 { " " } else { "" }
    }

    for line in calculate(note).map(row => row.line) {
      expect stretches_of(line).map(stretch => stretch.text).join("") == line.text
    }
  }
}
