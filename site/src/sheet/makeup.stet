// What an amount contains depends on what's being totaled. Fuel that's worked out from a total of
// miles is made of those miles, but to a total of money it's a cost like any other.
import ../amounts/measure { Measure, Sort }
import ./contents { Contents }

// An amount's contents, as they are to a total that measures this.
data Aspect { measure: Measure, contents: Contents }

// There's an aspect for each kind of total that an amount is built on. To a total of any other
// kind, it contains only the `named` lines.
pub type Makeup { aspects: List<Aspect> = [], named: Set<Size> = Set() }
  claim are_distinct(@aspects)

spec fn are_distinct(aspects: [Aspect]) -> Bool {
  every later in 0..aspects.size {
    every earlier in 0..later {
      aspects[earlier].measure.sort() != aspects[later].measure.sort()
    }
  }
}

spec fn has_sort(aspects: [Aspect], sort: Sort) -> Bool {
  any aspect in aspects { aspect.measure.sort() == sort }
}

pub spec fn Makeup.has(self, sort: Sort) -> Bool { has_sort(@aspects, sort) }

// Its contents, as a total of this sort sees them.
pub spec fn Makeup.seen_by(self, sort: Sort) -> Contents {
  opaque

  claim every aspect in @aspects {
    if aspect.measure.sort() == sort { identical(result, aspect.contents) }
  }

  claim @has(sort) or identical(result, Contents { named: @named })

  at = @aspects.find_where(own => own.measure.sort() == sort) else return Contents { named: @named }
  @aspects[at].contents
}

pub fn Makeup.new() -> Makeup { Makeup {} }

pub fn Makeup.is_built_on_a_total(self) -> Bool {
  claim result == any sort: Sort { @has(sort) }

  not @aspects.is_empty()
}

pub fn Makeup.is_built_on_total_of(self, measure: Measure) -> Bool {
  claim result == @has(measure.sort())

  @aspects.any(aspect => measure.belongs_with(aspect.measure))
}

pub fn Makeup.contents_for(self, measure: Measure) -> Contents {
  claim identical(result, @seen_by(measure.sort()))

  aspect = @aspects.first_where(own => measure.belongs_with(own.measure))
    else return Contents { named: @named }
  aspect.contents
}

// The kinds of total that can't be sure of its contents.
pub fn Makeup.measures_in_doubt(self) -> List<Measure> {
  @aspects.filter(aspect => aspect.contents.doubt is not none).map(aspect => aspect.measure)
}

// Makes it the makeup of a total that measures this, and has these contents.
pub fn Makeup.make_total(edit self, measure: Measure, take contents: Contents) {
  claim every sort: Sort {
    @has(sort) == ((old self).has(sort) or sort == measure.sort())
  }

  claim every sort: Sort {
    identical(
      @seen_by(sort),
      if sort == measure.sort() { old contents } else { (old self).seen_by(sort) },
    )
  }

  if @aspects.find_where(own => measure.belongs_with(own.measure)) is some(at) {
    @aspects[at].contents = contents
  } else {
    @aspects.push(Aspect { measure, contents })
  }
}

pub fn Makeup.by_name(self, line: Size, is_uncounted: Bool = false) -> Makeup {
  claim every sort: Sort { result.has(sort) == @has(sort) }
  claim every sort: Sort { result.seen_by(sort).is_name_for(line, @seen_by(sort)) }

  @map(contents => contents.by_name(line, is_uncounted: is_uncounted))
}

pub fn Makeup.reworked(self) -> Makeup {
  claim every sort: Sort { result.has(sort) == @has(sort) }
  claim every sort: Sort { result.seen_by(sort).is_reworking_of(@seen_by(sort)) }

  @map(contents => contents.reworked())
}

pub fn Makeup.taken_away(self, discounts: Set<Size>) -> Makeup {
  claim every sort: Sort { result.has(sort) == @has(sort) }
  claim every sort: Sort { result.seen_by(sort).is_reworking_of(@seen_by(sort)) }

  @map(contents => contents.taken_away(discounts))
}

// Changes the contents for every kind of total.
fn Makeup.map(self, change: fn(Contents) -> Contents) -> Makeup {
  Makeup {
    aspects: @aspects.map(own => Aspect { measure: own.measure, contents: change(own.contents) }),
    named: change(Contents { named: @named }).named,
  }
}

// An amount that's built on just one line, and on no total, becomes a cost of its own.
pub fn Makeup.make_second_cost(edit self) {
  claim every sort: Sort { @has(sort) == (old self).has(sort) }
  claim every sort: Sort {
    identical(@seen_by(sort), (old self).seen_by(sort))
      or (not (old self).has(sort) and identical(@seen_by(sort), Contents {}))
  }

  if @named.size == 1 { @named = Set() }
}

pub fn Makeup.plus(self, other: Makeup) -> Makeup {
  claim every sort: Sort { result.has(sort) == (@has(sort) or other.has(sort)) }
  claim every sort: Sort {
    result.seen_by(sort).is_sum_of(@seen_by(sort), other.seen_by(sort))
  }

  var aspects = List<Aspect>()
  for done, Aspect { measure, contents } in @aspects {
    invariant aspects.size == done
      and every at, aspect in aspects { identical(aspect.measure, @aspects[at].measure) }

    aspects.push(Aspect { measure, contents: contents.plus(other.contents_for(measure)) })
  }

  own = Contents { named: @named }
  for done, Aspect { measure, contents } in other.aspects {
    invariant every sort: Sort {
      has_sort(aspects, sort) == (@has(sort) or has_sort(other.aspects[..done], sort))
    }

    invariant every aspect in aspects { aspect.is_sum_of(self, other) }

    if @is_built_on_total_of(measure) { continue }
    aspects.push(Aspect { measure, contents: own.plus(contents) })
  }

  Makeup { aspects, named: own.plus(Contents { named: other.named }).named }
}

spec fn Aspect.is_sum_of(self, a: Makeup, b: Makeup) -> Bool {
  @contents.is_sum_of(a.seen_by(@measure.sort()), b.seen_by(@measure.sort()))
}

// A total is built on the totals that its lines are built on.
pub fn Makeup.build_on(edit self, line: Size, part: Makeup) {
  claim every sort: Sort { @has(sort) == ((old self).has(sort) or part.has(sort)) }
  claim every sort: Sort { @has_built_on(old self, line, part, sort, part.has(sort)) }

  for done, Aspect { measure, contents } in part.aspects {
    invariant every sort: Sort {
      @has_built_on(old self, line, part, sort, has_sort(part.aspects[..done], sort))
    }

    @count(measure, line, contents)
  }
}

pub spec fn Makeup.has_built_on(
  self,
  before: Makeup,
  line: Size,
  part: Makeup,
  sort: Sort,
  is_due: Bool,
) -> Bool {
  (now, was) = (@seen_by(sort), before.seen_by(sort))
  if is_due { now.has_counted(was, line, part.seen_by(sort)) } else { identical(now, was) }
}

fn Makeup.count(edit self, measure: Measure, line: Size, inside: Contents) {
  claim every sort: Sort {
    @has(sort) == ((old self).has(sort) or sort == measure.sort())
  }

  claim every sort: Sort {
    sort == measure.sort() or identical(@seen_by(sort), (old self).seen_by(sort))
  }

  claim @seen_by(measure.sort()).has_counted((old self).seen_by(measure.sort()), line, inside)

  at = @aspects.find_where(own => measure.belongs_with(own.measure)) else @aspects.size
  if at == @aspects.size {
    @aspects.push(Aspect { measure, contents: Contents { form: :reworked } })
  }

  @aspects[at].contents.count(line, inside)
}
