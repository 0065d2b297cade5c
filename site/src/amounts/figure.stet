// The digits of an answer, and what they mean to the person who reads them.
import big
import ./number { Number }

// `text` is like "1,234.50", and is to be multiplied by ten to the `exponent`.
pub data Figure { text: Text, is_exact: Bool, exponent: Int = 0 }

pub fn Figure.written(self) -> Text {
  if @exponent == 0 { @text } else { "{@text} × 10^{@exponent}" }
}

// A reader takes "1,234.50" for the fraction 123450 / 100.
spec fn digits_of(text: [u8]) -> [u8] { text.filter(byte => byte != ',' and byte != '.') }
spec fn top_of(text: [u8]) -> Int { value_of_digits(digits_of(text), 10) }

spec fn bottom_of(text: [u8]) -> Int {
  point = text.find('.') else return 1
  big.power(10, text.size - 1 - point)
}

spec fn is_numeral(text: [u8]) -> Bool {
  text.size > 0
    and text[0].is_digit()
    and (every byte in text { byte.is_digit() or byte is ',' | '.' })
    and every later in 0..text.size {
      every earlier in 0..later { text[earlier] != '.' or text[later].is_digit() }
    }
}

// Whether the text is the fraction top / bottom, or else is off by at most half of its last place.
pub spec fn Figure.spells(self, top: Int, bottom: Int) -> Bool {
  error = top_of(@text) * bottom - top * bottom_of(@text)
  is_numeral(@text) and if @is_exact { error == 0 } else { -bottom <= 2 * error <= bottom }
}

// The same, allowing for the exponent.
pub spec fn Figure.shows(self, number: Number) -> Bool {
  @spells(number.top() * big.power(10, -@exponent), number.bottom() * big.power(10, @exponent))
}

proof fn spells_any_form(figure: Figure, number: Number, top: Int, bottom: Int) {
  require figure.spells(number.top(), number.bottom()) and number.equals(top, bottom) and bottom > 0
  claim figure.spells(top, bottom)
}

// A number's first five digits, where `exponent` is the place of the first.
pub fn scientific(count: Number, exponent: Int) -> Figure {
  proved require count.top() >= 0
  claim result.shows(count)

  scale = Number(10).power(-exponent) else panic("ten isn't zero")
  leading = count.times(scale)
  spec shift = (big.power(10, -exponent), big.power(10, exponent))
  proof one_to_any_power(max(exponent, -exponent))
  proof number.multiplies_in_any_form(leading, count, scale, (count.top(), count.bottom()), shift)
  figure = Figure { ..trimmed(fixed(leading, 4)), exponent }
  proof spells_any_form(figure, leading, count.top() * shift.0, count.bottom() * shift.1)
  figure
}

proof fn one_to_any_power(exponent: Int) {
  claim big.power(1, exponent) == 1

  if exponent > 0 { one_to_any_power(exponent - 1) }
}

pub fn fixed(count: Number, places: Size) -> Figure {
  proved require count.top() >= 0
  claim result.exponent == 0 and result.spells(count.top(), count.bottom())

  rounded = count.digits(places)
  digits = padded(rounded, places + 1)
  point = digits.size - places
  whole = with_commas(digits[..point])
  text = if places == 0 { "{whole}" } else { "{whole}.{digits[point..]}" }
  is_exact = Number.decimal(rounded, places) == count

  // The text reads as the rounded digits, over ten to the power of `places`.
  prove digits_of(digits[point..]) == digits[point..]
  prove digits_of(text) == digits and bottom_of(text) == big.power(10, places)
  Figure { text, is_exact }
}

fn padded(number: big.Integer, width: Int) -> Text {
  proved require number.value() >= 0
  claim result.size >= width and every byte in result.bytes { byte.is_digit() }
  claim value_of_digits(result, 10) == number.value()

  digits = number.decimal()
  proof leading_zeros_add_nothing(width - digits.char_count(), digits)
  digits.pad_start(width, fill: '0')
}

proof fn leading_zeros_add_nothing(count: Int, digits: [u8]) {
  claim value_of_digits(repeated_byte('0', count) + digits, 10) == value_of_digits(digits, 10)
  decreases max(count, 0) + digits.size

  if digits.size > 0 {
    leading_zeros_add_nothing(count, digits[..digits.size - 1])
  } else if count > 0 {
    leading_zeros_add_nothing(count - 1, digits)
  }
}

fn with_commas(digits: Str) -> Text {
  proved require digits.size > 0 and every byte in digits.bytes { byte.is_digit() }
  claim digits_of(result) == digits
  claim result.size > 0
    and result[0].is_digit()
    and every byte in result.bytes { byte.is_digit() or byte == ',' }

  if digits.size <= 3 { return digits }
  "{with_commas(digits[..digits.size - 3])},{digits[digits.size - 3..]}"
}

// Drops the zeros that end a fraction.
pub fn trimmed(figure: Figure) -> Figure {
  proved require is_numeral(figure.text)
  claim result.exponent == figure.exponent
  claim every number: Number {
    if figure.spells(number.top(), number.bottom()) { result.spells(number.top(), number.bottom()) }
  }

  text = figure.text
  if not (text.has('.') and (text.ends_with("0") or text.ends_with("."))) { return figure }

  shorter = Figure { ..figure, text: text[..text.size - 1] }
  prove every number: Number {
    if figure.spells(number.top(), number.bottom()) {
      shorter.spells(number.top(), number.bottom())
    }
  } by {
    last_adds_nothing(text)
  }

  trimmed(shorter)
}

proof fn last_adds_nothing(text: [u8]) {
  require is_numeral(text) and text.has('.') and text[text.size - 1] is '0' | '.'

  spec shorter = text[..text.size - 1]
  claim is_numeral(shorter)
  claim if text[text.size - 1] == '0' {
    top_of(text) == 10 * top_of(shorter) and bottom_of(text) == 10 * bottom_of(shorter)
  } else {
    top_of(text) == top_of(shorter) and bottom_of(text) == bottom_of(shorter)
  }
}
