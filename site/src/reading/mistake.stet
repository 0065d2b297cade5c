// The reasons that a line can't be read. Any step of reading may fail with one.
import ../amounts/measure { Measure }

pub type Mistake =
  | unknown_name(Text)
  | no_total_under(heading: Text)
  | unfinished(sign: Text)
  | bad_number(Text)
  | odd_price(Text)
  | two_currencies
  | unknown_currency(Text)
  | unmatched_bracket
  | unrelated_amounts
  | mixed_ends(Measure, Measure)
  | price_range
  | range_in_words
  | ratio
  | size_or_quantity
  | pack_or_quantity
  | count_or_side
  | dropped_count
  | dropped_extent
  | added_discount
  | unjoined_percentage
  | already_negative
  | converted_difference
  | size_times_price(price: Measure, size: Measure)
  | too_long
