// The four dashes look much alike in source code, so other files ask here what a dash can do.
import ../tokens/tokens { Span, Token }

// A dash `subtracts` between two amounts, `negates` a figure that it touches, `joins_range` as in
// $400-$600, and `joins_days` as in "Jan 3-5".
pub table Dash | subtracts: Bool | negates: Bool | joins_range: Bool | joins_days: Bool {
  hyphen       | true            | true          | true              | true
  minus_sign   | true            | true          | false             | false
  en_dash      | true            | false         | true              | true
  em_dash      | false           | false         | false             | true
}

pub table kind_of(text: Str) -> Dash? {
  "-"        => :hyphen
  "\u{2212}" => :minus_sign
  "\u{2013}" => :en_dash
  "\u{2014}" => :em_dash
  else       => none
}

pub fn can_subtract(text: Str) -> Bool { kind_of(text)?.subtracts == true }
pub fn can_negate(text: Str) -> Bool { kind_of(text)?.negates == true }
pub fn can_join_range(text: Str) -> Bool { kind_of(text)?.joins_range == true }
pub fn can_join_days(text: Str) -> Bool { kind_of(text)?.joins_days == true }

// Whether a dash makes the figure at `next` negative, if it has nothing to subtract from.
pub fn is_minus_on(dash: Token, next: Span) -> Bool {
  can_negate(dash.text) and dash.span.touches(next)
}

// Whether it could join the ends of a range, with no space on either side.
pub fn is_tight(before: Token, dash: Token, after: Token) -> Bool {
  can_join_range(dash.text) and before.span.touches(dash.span) and dash.span.touches(after.span)
}
