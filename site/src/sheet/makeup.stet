// What an amount contains depends on what's being totaled. Fuel that's worked out from a total of
// miles is made of those miles, but to a total of money it's a cost like any other.
import ../amounts/measure { Measure }
import ./contents { Contents }

// An amount's contents, as they are to a total that measures this.
data Aspect { measure: Measure, contents: Contents }

// There's an aspect for each kind of total that an amount is built on. To a total of any other
// kind, it contains only the `named` lines.
pub type Makeup { aspects: List<Aspect> = [], named: Set<Size> = Set() }

pub fn Makeup.new() -> Makeup { Makeup {} }

pub fn Makeup.is_built_on_a_total(self) -> Bool { not @aspects.is_empty() }

pub fn Makeup.is_built_on_total_of(self, measure: Measure) -> Bool {
  @aspects.any(aspect => measure.belongs_with(aspect.measure))
}

pub fn Makeup.contents_for(self, measure: Measure) -> Contents {
  aspect = @aspects.first_where(own => measure.belongs_with(own.measure))
    else return Contents { named: @named }
  aspect.contents
}

// The makeup of a total that measures this, and has these contents.
pub fn Makeup.as_total(take self, measure: Measure, take contents: Contents) -> Makeup {
  @aspects.retain(aspect => not measure.belongs_with(aspect.measure))
  @aspects.push(Aspect { measure, contents })
  self
}

// Changes the contents for every kind of total.
pub fn Makeup.map(self, change: fn(Contents) -> Contents) -> Makeup {
  Makeup {
    aspects: @aspects.map(own => Aspect { measure: own.measure, contents: change(own.contents) }),
    named: change(Contents { named: @named }).named,
  }
}

// Joins the contents of two amounts, for every kind of total.
pub fn Makeup.joined(self, other: Makeup, join: fn(Contents, Contents) -> Contents) -> Makeup {
  var aspects = List<Aspect>()
  for Aspect { measure, contents } in @aspects {
    aspects.push(Aspect { measure, contents: join(contents, other.contents_for(measure)) })
  }

  for Aspect { measure, contents } in other.aspects {
    if @is_built_on_total_of(measure) { continue }
    aspects.push(Aspect { measure, contents: join(Contents { named: @named }, contents) })
  }

  Makeup { aspects, named: join(Contents { named: @named }, Contents { named: other.named }).named }
}

// A total is built on the totals that its lines are built on.
pub fn Makeup.build_on(edit self, line: Size, part: Makeup) {
  for Aspect { measure, contents } in part.aspects {
    at = @aspects.find_where(own => measure.belongs_with(own.measure)) else @aspects.size
    if at == @aspects.size {
      @aspects.push(Aspect { measure, contents: Contents { form: :reworked } })
    }

    @aspects[at].contents.count(line, contents)
  }
}
