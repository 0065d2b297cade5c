// Tracks which earlier lines an amount already contains, so that a total doesn't count them again.
// One record is for totals of one kind, such as those of miles, and knows of no others.

// How an amount stands to the totals that it came from.
pub type Form =
  | same      // It's one of them over again, perhaps in other units.
  | extended  // It adds to them, as "subtotal + 8%" does, and can be counted in their place.
  | reworked  // It's some other use of them, such as "total / 3" or "budget - total".

// `totaled` are the lines that came by way of a total, and `named` are those that came by name.
// `scaled` are the totaled lines that it may not have exactly once, as in "total / 3".
pub data Contents {
  totaled: Set<Size> = Set(),
  scaled: Set<Size> = Set(),
  named: Set<Size> = Set(),
  form: Form = :extended,
}

pub fn Contents.holds(self, line: Size) -> Bool { @totaled.has(line) or @named.has(line) }

pub fn Contents.totals_whole(self, line: Size) -> Bool {
  @totaled.has(line) and not @scaled.has(line)
}

pub fn Contents.overlaps(self, other: Contents) -> Bool {
  @totaled.any(line => other.totaled.has(line))
}

// The contents of a name for the line that has these.
pub fn Contents.by_name(self, line: Size) -> Contents {
  if @totaled.is_empty() { return Contents { named: union(@named, Set.of([line])) } }
  Contents {
    totaled: union(@totaled, Set.of([line])),
    scaled: @scaled,
    named: @named,
    form: if @form == :reworked { :reworked } else { :same },
  }
}

pub fn Contents.plus(self, other: Contents) -> Contents {
  is_doubled = @overlaps(other)
  is_reworked = @form == :reworked or other.form == :reworked or is_doubled
  totaled = union(@totaled, other.totaled)
  Contents {
    scaled: if is_doubled { totaled } else { union(@scaled, other.scaled) },
    totaled,
    named: union(@named, other.named),
    form: if is_reworked { :reworked } else { :extended },
  }
}

// The contents after a multiplication or the like. Twice the rent is a new amount, but twice a
// subtotal is still made of that subtotal.
pub fn Contents.reworked(self) -> Contents {
  if @totaled.is_empty() { return Contents {} }
  Contents { totaled: @totaled, scaled: @totaled, form: :reworked }
}

// Adds a line that a total has counted, along with all that's in it.
pub fn Contents.count(edit self, line: Size, inside: Contents) {
  @totaled.add(line)
  for held in inside.totaled { @totaled.add(held) }
  for held in inside.scaled { @scaled.add(held) }
  for held in inside.named { @named.add(held) }
}

fn union(take lines: Set<Size>, more: Set<Size>) -> Set<Size> {
  for line in more { lines.add(line) }
  lines
}
