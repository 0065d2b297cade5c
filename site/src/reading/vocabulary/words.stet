// The English that the notepad knows, apart from the names of units. All of it is in lower case.
import unicode
import ../../amounts/measure { Measure }
import ../../amounts/number { Number }
import ../../amounts/unit { Unit }
import ../formula { Level, Operator }
import ./dashes

const below_twenty: List<Text> = [
  "zero", "one", "two", "three", "four", "five", "six", "seven", "eight", "nine", "ten", "eleven",
  "twelve", "thirteen", "fourteen", "fifteen", "sixteen", "seventeen", "eighteen", "nineteen",
]

const tens: List<Text> = [
  "twenty", "thirty", "forty", "fifty", "sixty", "seventy", "eighty", "ninety",
]

const numbers = index_numbers()

fn index_numbers() -> Map<Text, Int> {
  var values = Map<Text, Int>()
  for value, word in below_twenty { values[word] = value }
  for at, word in tens { values[word] = 20 + 10 * at }
  values
}

pub fn number(word: Str) -> Int? { numbers.get(word) }

pub table denominator(word: Str) -> Int? {
  "third" or "thirds"     => 3
  "quarter" or "quarters" => 4
  else                    => none
}

// The part that three words such as "and a half" add.
pub fn added_part(link: Str, one: Str, part: Str) -> Number? {
  if link != "and" or one is not "a" | "one" { return none }
  match part {
    "half" => Number(2).inverse()
    "quarter" => Number(4).inverse()
    else => none
  }
}

pub fn is_ordinal(word: Str) -> Bool {
  word is "first" | "second" | "third" | "fourth" | "fifth" | "sixth" | "seventh" | "eighth"
    | "ninth"
}

pub table multiplier(word: Str) -> Int? {
  "dozen"           => 12
  "hundred"         => 100
  "k" or "thousand" => 1_000
  "million"         => 1_000_000
  "bn" or "billion" => 1_000_000_000
  else              => none
}

// After a price, as in "$1.5m", this letter is millions. After any other number it's meters.
pub table price_only_multiplier(word: Str) -> Int? {
  "m"  => 1_000_000
  else => none
}

pub fn price_multiplier(word: Str) -> Int? { multiplier(word) else price_only_multiplier(word) }

pub table fraction(sign: Str) -> (Int, Int)? {
  "½"  => (1, 2)
  "⅓"  => (1, 3)
  "⅔"  => (2, 3)
  "¼"  => (1, 4)
  "¾"  => (3, 4)
  else => none
}

// The units that one word stands for, such as "miles", "m²" or "mph".
pub fn measure(word: Str) -> Measure? {
  match word {
    "mph" => Measure(:mile).per(Measure(:hour))
    "kph" => Measure(:kilometer).per(Measure(:hour))
    "mpg" => Measure(:mile).per(Measure(:gallon))
    "sqft" => Measure(:foot, power: 2)
    else => raised(word, "²", 2) else raised(word, "³", 3) else Measure(try Unit.spelled(word))
  }
}

fn raised(word: Str, superscript: Str, power: Int) -> Measure? {
  unit = try Unit.spelled(try (word.strip_suffix(superscript) else word.strip_suffix("{power}")))
  if unit.kind == :length { Measure(unit, power: power) } else { none }
}

pub table period(word: Str) -> Unit? {
  "hourly"               => :hour
  "daily"                => :day
  "nightly"              => :night
  "weekly"               => :week
  "monthly"              => :month
  "yearly" or "annually" => :year
  else                   => none
}

// Whether a word can link an amount to what follows it.
pub fn is_link(word: Str) -> Bool {
  word is "plus" | "minus" | "less" | "times" | "x" | "by" | "multiplied" | "divided" | "split"
    or word is "at" | "for" | "of" | "off" | "and" | "with" | "per" | "over" | "rounded"
    or is_conversion(word)
}

pub fn is_deduction(word: Str) -> Bool { word is "less" | "minus" }

pub fn is_conversion(word: Str) -> Bool { word is "in" | "to" | "into" | "as" }

pub fn is_range_joint(word: Str) -> Bool { word == "to" or dashes.can_join_range(word) }

pub fn operator(phrase: Str) -> Operator? {
  if dashes.can_subtract(phrase) { :minus } else { other_operator(phrase) }
}

table other_operator(phrase: Str) -> Operator? {
  "+" or "plus" or "and" or "with" => :plus
  "minus" or "less"                => :minus
  "*" or "×" or "x" or "times" or "by" or "multiplied by" => :times
  "/" or "÷" or "divided by" or "over" or "per" => :over
  "split" or "split between" or "split among" or "split by" or "split into" => :split
  "between" or "among"             => :split
  "of" or "on"                     => :of
  "off"                            => :off
  "at" or "@"                      => :at
  "for"                            => :lasting
  "^" or "* *"                     => :power
  else                             => none
}

pub table total(phrase: Str) -> Level? {
  "subtotal" or "sub-total" or "sub total" => :subtotal
  "total" or "sum"                         => :section
  "grand total"                            => :grand
  else                                     => none
}

// Whether a word says nothing of what a total is of.
pub fn goes_with_any_total(word: Str) -> Bool {
  word is "sub" | "grand" | "running" | "overall" | "final" | "so" | "far" | "all" | "cost"
    | "costs" | "amount" | "due" | "spent" | "the" | "for" | "of" | "on" | "in" | "is" | "was"
    | "comes" | "to" | "about" | "around" | "roughly"
}

pub fn qualifies_total(word: Str) -> Bool {
  word is "with" | "without" | "including" | "incl" | "excluding" | "before" | "after" | "per"
}

pub fn is_discount(word: Str) -> Bool {
  (word.strip_suffix("s") else word) is "discount" | "coupon" | "voucher" | "rebate" | "refund"
}

pub fn is_charge(word: Str) -> Bool { word is "tax" | "vat" | "tip" | "interest" }

pub fn is_discount_name(name: Str) -> Bool {
  var letters = ""
  for char in name.chars {
    letters.push_char(if unicode.is_letter(char) { unicode.lower_char(char) } else { ' ' })
  }

  letters.words().list().any(is_discount)
}

// Whether a word can come between an operator and its amount, as in "at about $4".
pub fn is_filler(word: Str) -> Bool {
  word is "the" | "a" | "an" | "my" | "our" | "another" | "only" | "just" or is_hedge(word)
}

pub fn is_hedge(word: Str) -> Bool { word is "about" | "around" | "roughly" | "~" }

// Whether a word after a number shows that no later noun is what the number counts.
pub fn begins_a_remark(word: Str) -> Bool {
  word is "on" | "between" | "among" | "depending" | "depends" | "including" | "incl" | "excluding"
    | "without" | "before" | "after" | "if" | "unless" | "until" | "toward" | "towards"
}

pub fn is_vague_count(word: Str) -> Bool {
  word is "a" | "an" | "few" | "couple" | "several" | "some" | "many"
}

// Whether a word after an amount could begin what it describes, unlike those in "420 miles from
// here" and "420 miles driven".
pub fn may_name_a_thing(word: Str) -> Bool {
  not is_link(word)
    and not is_filler(word)
    and word is not "from" | "via" | "through" | "along" | "across" | "there" | "away" | "so" | "or"
      | "today" | "tomorrow" | "yesterday" | "this" | "last" | "next" | "more" | "altogether"
      | "driven" | "traveled" | "travelled" | "needed" | "billed" | "charged" | "reimbursed"
}

pub fn is_plural(word: Str) -> Bool {
  word.ends_with("s")
    and not ["ss", "us", "is", "'s", "’s"].any(ending => word.ends_with(ending))
    and word is not "as" | "has" | "was" | "gas" | "its"
}

// Whether a word makes the number before it a count, as a plural does unless it's a unit.
pub fn names_several_things(word: Str) -> Bool {
  match word {
    "taxis" | "skis" | "menus" | "staff" | "teeth" | "geese" | "mice" | "oxen" => true
    "costs" | "needs" | "takes" | "wants" | "says" | "does" | "comes" | "includes" => false
    "ramen" | "specimen" | "regimen" | "lumen" => false
    else => (is_plural(word) or ["men", "people", "children"].any(end => word.ends_with(end)))
      and measure(word) is none
      and denominator(word) is none
  }
}

pub fn is_street(word: Str) -> Bool {
  word is "street" | "st" | "avenue" | "ave" | "road" | "rd" | "lane" | "boulevard" | "blvd"
}
