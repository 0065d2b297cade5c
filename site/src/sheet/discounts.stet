// Tracks which discounts an amount has taken away, so that a total doesn't add them back.

// `added` are the discounts that would be taken away along with the amount.
pub data Discounts { added: Set<Size> = Set(), taken: Set<Size> = Set() }

// A discount such as "discounts = coupon + voucher" passes on those in it. No other name does.
pub fn Discounts.by_name(self, line: Size, is_discount: Bool) -> Discounts {
  Discounts { added: if is_discount { @added.union(Set.of([line])) } else { Set() }, taken: @taken }
}

pub fn Discounts.plus(self, other: Discounts) -> Discounts {
  Discounts { added: @added.union(other.added), taken: @taken.union(other.taken) }
}

pub fn Discounts.negated(self) -> Discounts { Discounts { taken: @taken.union(@added) } }
