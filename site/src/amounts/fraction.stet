// Any figure that a range could turn out to be. It exists only in proofs, so it has no limits and
// is never reduced.
import ./number { Number }

// It's a figure only if its bottom is positive.
pub spec data Fraction { top: Int, bottom: Int }

pub spec fn fraction_of(number: Number) -> Fraction {
  Fraction { top: number.top(), bottom: number.bottom() }
}

pub spec fn Fraction.is_at_most(self, other: Fraction) -> Bool {
  @bottom > 0 and other.bottom > 0 and @top * other.bottom <= other.top * @bottom
}

pub spec fn Fraction.equals(self, other: Fraction) -> Bool {
  @is_at_most(other) and other.is_at_most(self)
}

pub spec fn Fraction.plus(self, other: Fraction) -> Fraction {
  Fraction { top: @top * other.bottom + other.top * @bottom, bottom: @bottom * other.bottom }
}

pub spec fn Fraction.plus_one(self) -> Fraction {
  Fraction { top: @top + @bottom, bottom: @bottom }
}

pub spec fn Fraction.times(self, other: Fraction) -> Fraction {
  Fraction { top: @top * other.top, bottom: @bottom * other.bottom }
}

pub spec fn Fraction.inverse(self) -> Fraction {
  if @top < 0 {
    Fraction { top: -@bottom, bottom: -@top }
  } else {
    Fraction { top: @bottom, bottom: @top }
  }
}
