// Where reading a line could give a figure that wasn't meant, the line is refused. Each check fails
// with a Mistake, and the first to fail is the one that the margin shows.
import ../calculation/closing_off { refuse_taken_negative }
import ../calculation/finding { Found }
import ../highlight { Highlight }
import ../mistake { Mistake }
import ../pieces/piece { Piece }
import ../scope { Scope }
import ../tokens/tokens { Token }
import ./dropped_counts { refuse_dropped_count }
import ./dropped_extents { refuse_dropped_extent }
import ./odd_prices { refuse_odd_prices }
import ./stray_codes { refuse_stray_codes }
import ./temperatures { refuse_converted_difference }
import ./unknown_currencies { refuse_unknown_currencies }

// These hold even in a line that has no amount, since its price may have been taken for a word.
pub fn refuse_bad_prices(tokens: [Token], pieces: [Piece]) {
  refuse_unknown_currencies(tokens, pieces)
  refuse_odd_prices(tokens)
}

// A formula can nest as deeply as it's long, and this many pieces still fit on a browser's stack.
const max_pieces = 500

pub fn refuse_bad_pieces(pieces: [Piece]) {
  if pieces.count(piece => piece.meaning != :word) > max_pieces { fail Mistake.too_long }
  refuse_stray_codes(pieces)
}

// A name and an = ask for a calculation, so what follows can't be only prose.
pub fn refuse_empty_equation(pieces: [Piece]) {
  word = pieces.first_where(piece => piece.is_word()) else fail Mistake.unfinished("=")
  fail Mistake.unknown_name(word.first.text)
}

// The `tokens` and `pieces` are the whole line's.
pub fn refuse_bad_formula(found: Found, tokens: [Token], pieces: [Piece], scope: Scope) {
  refuse_dropped_count(found, tokens, pieces, scope)
  refuse_dropped_extent(found, pieces, scope)
  refuse_converted_difference(found.formula, scope)
  refuse_other_sections(found.highlights, tokens, scope)
  refuse_taken_negative(found.formula, scope)
}

// Where "Truck total" isn't a name, it would be wrong to give the total of some later section.
fn refuse_other_sections(highlights: [Highlight], tokens: [Token], scope: Scope) {
  for highlight in highlights {
    if highlight.role != :total { continue }
    at = tokens.partition_point(token => token.span.start < highlight.span.start)
    if tokens[at].text == "total" and scope.past_heading_ending(tokens[..at]) is some(heading) {
      fail Mistake.no_total_under(heading)
    }
  }
}
