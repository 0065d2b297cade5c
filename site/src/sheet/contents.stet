// Tracks which earlier lines an amount already contains, so that a total doesn't count them again.
// One record is for totals of one kind, such as those of miles, and knows of no others.
import ../amounts/quantity { Quantity }

// How an amount stands to the totals that it came from.
pub type Form =
  | same      // It's one of them over again, perhaps in other units.
  | extended  // It adds to them, as "subtotal + 8%" does, and can be counted in their place.
  | reworked  // It's some other use of them, such as "total / 3" or "budget - total".

// The total that's typed on this line isn't what's `due` from its lines. That's none while it's in
// doubt. It `is_added_to` by an amount that adds to it or takes from it.
pub data Mismatch { line: Size, typed: Quantity, due: Quantity?, is_added_to: Bool = false }

// `totaled` are the lines that came by way of a total, and `named` are those that came by name.
// `scaled` are the totaled lines that it may not have exactly once, as in "total / 3", and `summed`
// are the named lines that are in a sum of names. If there's a `doubt`, the rest is only a guess
// until that line has an answer.
pub data Contents {
  totaled: Set<Size> = Set(),
  scaled: Set<Size> = Set(),
  named: Set<Size> = Set(),
  summed: Set<Size> = Set(),
  form: Form = :extended,
  doubt: Size? = none,
  mismatch: Mismatch? = none,
}

pub fn Contents.holds(self, line: Size) -> Bool { @totaled.has(line) or @named.has(line) }

pub fn Contents.totals_whole(self, line: Size) -> Bool {
  @totaled.has(line) and not @scaled.has(line)
}

pub spec fn Contents.has_all_of(self, line: Size) -> Bool {
  @totals_whole(line) or @named.has(line)
}

pub fn Contents.overlaps(self, other: Contents) -> Bool {
  @totaled.any(line => other.totaled.has(line))
}

pub spec fn Contents.is_name_for(self, line: Size, inside: Contents) -> Bool {
  @holds(line)
    and (inside.form == :reworked or @form != :reworked)
    and (every held: Size {
      if inside.totaled.has(held) { @totaled.has(held) }
    })
    and (every held: Size {
      if inside.holds(held) { @holds(held) }
    })
    and every held: Size {
      if @has_all_of(held) { held == line or inside.has_all_of(held) }
    }
}

// The contents of a name for the line that has these.
pub fn Contents.by_name(self, line: Size, is_uncounted: Bool = false) -> Contents {
  claim result.is_name_for(line, self)

  if @totaled.is_empty() { return Contents { named: union(@named, Set.of([line])) } }

  // No total has a marked line already, so its name is as much a cost as the line would have been.
  if is_uncounted {
    return Contents { ..self, totaled: union(@totaled, Set.of([line])) }
  }

  Contents {
    totaled: union(@totaled, Set.of([line])),
    scaled: @scaled,
    named: @named,
    summed: @summed,
    form: if @form == :reworked { :reworked } else { :same },
    doubt: @doubt,
    mismatch: @mismatch.map(own => Mismatch { ..own, is_added_to: false }),
  }
}

pub spec fn Contents.is_sum_of(self, a: Contents, b: Contents) -> Bool {
  (if a.form != :reworked
      and b.form != :reworked
      and (a.totaled.is_empty() or b.totaled.is_empty()) {
    @form == :extended
  })
    and (every held: Size {
      @totaled.has(held) == (a.totaled.has(held) or b.totaled.has(held))
    })
    and (every held: Size { @named.has(held) == (a.named.has(held) or b.named.has(held)) })
    and every held: Size {
      if @has_all_of(held) { a.has_all_of(held) or b.has_all_of(held) }
    }
}

pub fn Contents.plus(self, other: Contents) -> Contents {
  claim result.is_sum_of(self, other)

  is_doubled = @overlaps(other)
  is_reworked = @form == :reworked or other.form == :reworked or is_doubled
  totaled = union(@totaled, other.totaled)
  Contents {
    scaled: if is_doubled { totaled } else { union(@scaled, other.scaled) },
    totaled,
    named: union(@named, other.named),
    summed: union(@summed, other.summed),
    form: if is_reworked { :reworked } else { :extended },
    doubt: @doubt else other.doubt,
    mismatch: @mismatch_after_adding(other, is_doubled),
  }
}

// Nothing new is added by a total of the same lines, as in "truck total + packing total".
fn Contents.mismatch_after_adding(self, other: Contents, is_doubled: Bool) -> Mismatch? {
  mismatch = try (@mismatch_added_to() else other.mismatch else @mismatch)
  may_add = not is_doubled or (@doubt else other.doubt) is not none
  Mismatch { ..mismatch, is_added_to: mismatch.is_added_to or may_add }
}

pub fn Contents.mismatch_added_to(self) -> Mismatch? {
  if @mismatch?.is_added_to == true { @mismatch } else { none }
}

// Whether it's a total over again, and can be trusted to be.
pub fn Contents.is_repeat(self) -> Bool { @form == :same and @mismatch is none }

// The contents of a typed total that stands for these lines, but can never take their place.
pub fn Contents.mismatched(self, mismatch: Mismatch?) -> Contents {
  Contents { ..self, scaled: @totaled, mismatch }
}

pub spec fn Contents.is_reworking_of(self, inside: Contents) -> Bool {
  (if inside.totaled.is_empty() { @totaled.is_empty() and @form == :extended })
    and every held: Size {
      @totaled.has(held) == inside.totaled.has(held) and not @has_all_of(held)
    }
}

// The contents after a multiplication or the like. Twice the rent is a new amount, but twice a
// subtotal is still made of that subtotal.
pub fn Contents.reworked(self) -> Contents {
  claim result.is_reworking_of(self)

  if @totaled.is_empty() { return Contents {} }
  Contents { totaled: @totaled, scaled: @totaled, form: :reworked, doubt: @doubt }
}

// The contents after it's subtracted. A total of just these discounts is no subtotal of costs, so
// the line that takes it away is still counted.
pub fn Contents.taken_away(self, discounts: Set<Size>) -> Contents {
  claim result.is_reworking_of(self)

  var contents = @reworked()
  if @totaled.all(line => discounts.has(line)) { contents.form = :extended }
  contents
}

pub spec fn Contents.has_counted(self, before: Contents, line: Size, inside: Contents) -> Bool {
  (every held: Size {
    @totaled.has(held) == (before.totaled.has(held) or held == line or inside.totaled.has(held))
  })
    and every held: Size {
      if @has_all_of(held) {
        before.has_all_of(held) or held == line or inside.has_all_of(held)
      }
    }
}

// Adds a line that a total has counted, along with all that's in it.
pub fn Contents.count(edit self, line: Size, inside: Contents) {
  claim @has_counted(old self, line, inside) and @form == old @form

  @totaled.add(line)
  for held in inside.totaled { @totaled.add(held) }
  for held in inside.scaled { @scaled.add(held) }
  for held in inside.named { @named.add(held) }
  for held in inside.summed { @summed.add(held) }
  @doubt = @doubt else inside.doubt
}

fn union(take lines: Set<Size>, more: Set<Size>) -> Set<Size> {
  claim every line: Size {
    result.has(line) == ((old lines).has(line) or more.has(line))
  }

  for line in more { lines.add(line) }
  lines
}
