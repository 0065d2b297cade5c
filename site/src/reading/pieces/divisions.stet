// A slash makes a rate in "rent / week", but divides in "cost / days" if that's a name.
import ../scope { Scope }
import ../tokens/tokens { Token }
import ./meanings { conversion_at, short_with_at }

// Finds the slashes that divide by a name. Those in "in km/h" and "w/tax" don't.
pub fn with_divisions_by_names(take tokens: List<Token>, scope: Scope) -> List<Token> {
  if not tokens.any(token => token.text == "/") { return tokens }

  var at: Size = 0
  while at < tokens.size {
    if tokens[at].text == "/" and scope.name_at(tokens, at + 1) is not none {
      tokens[at].divides_by_name = true
    }

    at = scope.name_at(tokens, at)?.next
      else conversion_at(tokens, at)?.next
      else short_with_at(tokens, at)?.next
      else (at + 1)
  }

  tokens
}
