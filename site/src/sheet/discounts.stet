// Tracks which discounts an amount has taken away, so that a total doesn't add them back.
import unicode
import ../reading/words

// `added` are the discounts that would be taken away along with the amount.
pub data Discounts { added: Set<Size> = Set(), taken: Set<Size> = Set() }

pub fn is_discount_name(name: Str) -> Bool {
  var letters = ""
  for char in name.chars {
    letters.push_char(if unicode.is_letter(char) { unicode.lower_char(char) } else { ' ' })
  }

  letters.words().list().any(words.is_discount)
}

// A discount such as "discounts = coupon + voucher" passes on those in it. No other name does.
pub fn Discounts.by_name(self, line: Size, is_discount: Bool) -> Discounts {
  Discounts { added: if is_discount { @added.union(Set.of([line])) } else { Set() }, taken: @taken }
}

pub fn Discounts.plus(self, other: Discounts) -> Discounts {
  Discounts { added: @added.union(other.added), taken: @taken.union(other.taken) }
}

pub fn Discounts.negated(self) -> Discounts { Discounts { taken: @taken.union(@added) } }
