// The units that the notepad knows, and the ways that people write them.
import ./number { Number }

// What can be measured. There are no exchange rates to go by, so each currency is a base of its
// own. So is each temperature scale, since their zeros differ.
pub type Base =
  | length
  | mass
  | time
  | storage
  | energy
  | celsius
  | fahrenheit
  | percent
  | item
  | dollars
  | euros
  | sterling
  | yen
  | rupees
  | cad
  | aud
  | nzd
  | mxn

// Units of one kind can stand in for each other. An area is a length to the power 2.
pub table Kind | base: Base  | power: Int | is_money: Bool {
  length       | :length     | 1          | false
  area         | :length     | 2          | false
  volume       | :length     | 3          | false
  mass         | :mass       | 1          | false
  time         | :time       | 1          | false
  storage      | :storage    | 1          | false
  energy       | :energy     | 1          | false
  celsius      | :celsius    | 1          | false
  fahrenheit   | :fahrenheit | 1          | false
  percent      | :percent    | 1          | false
  item         | :item       | 1          | false
  dollars      | :dollars    | 1          | true
  euros        | :euros      | 1          | true
  sterling     | :sterling   | 1          | true
  yen          | :yen        | 1          | true
  rupees       | :rupees     | 1          | true
  cad          | :cad        | 1          | true
  aud          | :aud        | 1          | true
  nzd          | :nzd        | 1          | true
  mxn          | :mxn        | 1          | true
}

// Each size is exact, and is in meters, grams, seconds, bytes or watt hours. A year is 365 days,
// and a month is a twelfth of that. An item is whatever a price is for, as in "$3 a box".
pub table Unit  | kind: Kind  | size: Str             | one: Str | many: Str | spellings: Str {
  millimeter    | :length     | "0.001"               | "mm"     | "mm"      | "mm millimeter millimetre"
  centimeter    | :length     | "0.01"                | "cm"     | "cm"      | "cm centimeter centimetre"
  meter         | :length     | "1"                   | "m"      | "m"       | "m meter metre"
  kilometer     | :length     | "1000"                | "km"     | "km"      | "km kilometer kilometre"
  inch          | :length     | "0.0254"              | "in"     | "in"      | "in inch inches"
  foot          | :length     | "0.3048"              | "ft"     | "ft"      | "ft foot feet"
  yard          | :length     | "0.9144"              | "yd"     | "yd"      | "yd yard"
  mile          | :length     | "1609.344"            | "mi"     | "mi"      | "mi mile"
  acre          | :area       | "4046.8564224"        | "acre"   | "acres"   | "acre"
  hectare       | :area       | "10000"               | "ha"     | "ha"      | "ha hectare"
  milliliter    | :volume     | "0.000001"            | "mL"     | "mL"      | "ml milliliter millilitre"
  liter         | :volume     | "0.001"               | "L"      | "L"       | "l liter litre"
  teaspoon      | :volume     | "0.00000492892159375" | "tsp"    | "tsp"     | "tsp teaspoon"
  tablespoon    | :volume     | "0.00001478676478125" | "tbsp"   | "tbsp"    | "tbsp tablespoon"
  fluid_ounce   | :volume     | "0.0000295735295625"  | "fl oz"  | "fl oz"   | "floz"
  cup           | :volume     | "0.0002365882365"     | "cup"    | "cups"    | "cup"
  pint          | :volume     | "0.000473176473"      | "pint"   | "pints"   | "pint"
  quart         | :volume     | "0.000946352946"      | "qt"     | "qt"      | "qt quart"
  gallon        | :volume     | "0.003785411784"      | "gal"    | "gal"     | "gal gallon"
  milligram     | :mass       | "0.001"               | "mg"     | "mg"      | "mg milligram"
  gram          | :mass       | "1"                   | "g"      | "g"       | "g gram"
  kilogram      | :mass       | "1000"                | "kg"     | "kg"      | "kg kilo kilogram"
  tonne         | :mass       | "1000000"             | "tonne"  | "tonnes"  | "tonne"
  ounce         | :mass       | "28.349523125"        | "oz"     | "oz"      | "oz ounce"
  pound         | :mass       | "453.59237"           | "lb"     | "lb"      | "lb pound"
  ton           | :mass       | "907184.74"           | "ton"    | "tons"    | "ton"
  second        | :time       | "1"                   | "s"      | "s"       | "s sec second"
  minute        | :time       | "60"                  | "min"    | "min"     | "min minute"
  hour          | :time       | "3600"                | "hour"   | "hours"   | "h hr hour"
  day           | :time       | "86400"               | "day"    | "days"    | "day"
  night         | :time       | "86400"               | "night"  | "nights"  | "night"
  week          | :time       | "604800"              | "week"   | "weeks"   | "wk week"
  month         | :time       | "2628000"             | "month"  | "months"  | "mo month"
  year          | :time       | "31536000"            | "year"   | "years"   | "yr year"
  byte          | :storage    | "1"                   | "byte"   | "bytes"   | "byte"
  kilobyte      | :storage    | "1000"                | "kB"     | "kB"      | "kb kilobyte"
  megabyte      | :storage    | "1000000"             | "MB"     | "MB"      | "mb megabyte"
  gigabyte      | :storage    | "1000000000"          | "GB"     | "GB"      | "gb gigabyte"
  terabyte      | :storage    | "1000000000000"       | "TB"     | "TB"      | "tb terabyte"
  watt_hour     | :energy     | "1"                   | "Wh"     | "Wh"      | "wh"
  kilowatt_hour | :energy     | "1000"                | "kWh"    | "kWh"     | "kwh"
  celsius       | :celsius    | "1"                   | "°C"     | "°C"      | "°c c celsius"
  fahrenheit    | :fahrenheit | "1"                   | "°F"     | "°F"      | "°f f fahrenheit"
  percent       | :percent    | "0.01"                | "%"      | "%"       | "% percent percentage"
  item          | :item       | "1"                   | "item"   | "items"   | ""
  dollar        | :dollars    | "1"                   | "$"      | "$"       | "$ usd dollar buck"
  cent          | :dollars    | "0.01"                | "cent"   | "cents"   | "¢ cent"
  euro          | :euros      | "1"                   | "€"      | "€"       | "€ eur euro"
  sterling      | :sterling   | "1"                   | "£"      | "£"       | "£ gbp quid"
  yen           | :yen        | "1"                   | "¥"      | "¥"       | "¥ jpy yen"
  rupee         | :rupees     | "1"                   | "₹"      | "₹"       | "₹ inr rupee"
  cad           | :cad        | "1"                   | "C$"     | "C$"      | "c$ ca$ cad"
  aud           | :aud        | "1"                   | "A$"     | "A$"      | "a$ au$ aud"
  nzd           | :nzd        | "1"                   | "NZ$"    | "NZ$"     | "nz$ nzd"
  mxn           | :mxn        | "1"                   | "MX$"    | "MX$"     | "mx$ mxn"
}

pub proof fn percent_is_alone_of_its_kind() {
  claim every unit: Unit { (unit.kind == :percent) == (unit == :percent) }
}

const units_by_spelling = index_spellings()

fn index_spellings() -> Map<Text, Unit> {
  var units = Map<Text, Unit>()
  for unit in Unit.all {
    for spelling in unit.spellings.words() {
      units[spelling] = unit

      // Neither "ms" nor "has" is a plural.
      if spelling.size > 1 and spelling != "ha" { units["{spelling}s"] = unit }
    }
  }

  units
}

// The word has to be in lower case.
pub fn Unit.spelled(word: Str) -> Unit? { units_by_spelling.get(word) }

const exact_sizes =
  Unit.all.map(unit => Number.parse(unit.size) else panic("each size is a decimal"))

pub fn Unit.exact_size(self) -> Number { exact_sizes[Int(self)] }

// Whether it has a sign that goes before the number.
pub fn Unit.is_currency(self) -> Bool { @kind.is_money and self != :cent }
