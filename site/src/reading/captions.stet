// A line's caption is all that comes before its calculation, as "truck total:" does.
import ./scope { Scope }
import ./tokens/tokens { Token }
import ./vocabulary/words

// Whether a caption calls its line a total or a subtotal, whichever `word` says.
pub fn calls_it(word: Str, caption: [Token], scope: Scope) -> Bool {
  for at, token in caption {
    if not token.text.contains("total") { continue }
    if words_in([token]).has(word) and not is_about_another(caption, at, scope) { return true }
  }

  false
}

pub fn calls_it_a_total(caption: [Token], scope: Scope) -> Bool {
  calls_it("total", caption, scope) or calls_it("subtotal", caption, scope)
}

// The total in "tax on the total" or "my share of truck total" is some other line.
fn is_about_another(caption: [Token], at: Size, scope: Scope) -> Bool {
  link = caption[..at].find_last_where(token => token.text is "on" | "of") else return false
  if caption[link].text == "on" and words.total(caption[at].text) == :subtotal { return true }

  var start = link + 1
  while words.is_filler(caption[start].text) or caption[start].text is "sub" | "grand" {
    start += 1
  }

  start == at or (scope.name_at(caption, start) is some(name) and name.next > at)
}

// What a total is of, which is "truck" for "Truck subtotal" and "total cost of the truck". It's
// empty for one that's of everything, such as "total so far" or "total with tax".
pub fn subject_of(caption: [Token]) -> Text {
  var subject = List<Text>(), is_after_total = false
  for word in words_in(caption) {
    if is_after_total and words.qualifies_total(word) { break }
    if words.total(word) is not none {
      is_after_total = true
    } else if not words.goes_with_any_total(word) {
      subject.push(word)
    }
  }

  subject.join(" ")
}

fn words_in(tokens: [Token]) -> List<Text> {
  var found = List<Text>()
  for token in tokens {
    if token.kind == :sign { continue }
    for word in token.text.replace("sub-total", "subtotal").split('-') { found.push(word) }
  }

  found
}
