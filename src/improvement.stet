// What an improvement does to a floor, and when one is refused.
//
// The grid's lines go by the maximum spacing and by the rows of bracing, so one floor that's
// written in two ways would get two sets of figures. To prevent that, an option gets the one
// spacing and the one bracing that stand for all those with the same joists and struts.
//
// Bracing can be the same in two senses. `as_listed` decides whether an improvement changes
// anything, and `as_built` decides which figures it gets. They differ only in the rows that lie
// wholly in an opening.

import json { Json }
import ./floor { Bracing, Damping, Floor, Joists, Layer, Length }
import ./layout { Position }
import ./names { Name }
import ./plan { Area }
import ./refusal { refuse }

pub type Hundredths = Decimal(2)
pub type Euros = Hundredths where it >= 0, "can't be negative"

// Each part that is given replaces that part of the floor.
pub data Improvement is Json {
  name: Name,
  cost_eur: Euros,
  joist_depth_mm: Length? = none,
  joist_spacing_mm: Length? = none,
  bracing: Bracing? = none,
  topping: Layer? = none,
  damping_percent: Damping? = none,
}

fn spaced_at(floor: Floor, max_spacing_mm: Length) -> Floor {
  Floor { ..floor, joists: Joists { ..floor.joists, max_spacing_mm } }
}

// Returns the maximum that stands for every spacing which sets the joists out as this one does.
fn spacing_to_model(design: Floor, spacing_mm: Length) -> Length {
  claim spaced_at(design, result).has_no_bay_over(spacing_mm)

  spaced = spaced_at(design, spacing_mm)
  if spaced.joists_with_timber() == design.joists_with_timber() {
    return design.joists.max_spacing_mm
  }

  spaced.widest_bay_mm()
}

// Returns bracing with all its listed rows, in order. With no rows, it's none.
fn as_listed(bracing: Bracing?) -> Bracing? {
  given = try bracing
  if given.rows_x_mm.is_empty() { return none }
  Bracing { ..given, rows_x_mm: given.rows_x_mm.sorted() }
}

// Returns bracing with just the rows that get struts, in order. A row gets none where an opening
// takes the floor's whole width.
fn as_built(bracing: Bracing?, floor: Floor) -> Bracing? {
  claim if bracing is some(listed) { has_struts_of(floor, listed, result) } else { result is none }

  given = try bracing
  rows_x_mm =
    given.rows_x_mm.filter(x => not floor.is_cut_away(Area.across_joists(x, 0, floor.width_mm)))
  as_listed(Bracing { ..given, rows_x_mm })
}

// Returns the bracing that stands for any with these struts. If they're the design's own, that's
// the design's bracing as it was written, so that the two get the same figures.
fn bracing_to_model(design: Floor, bracing: Bracing) -> Bracing? {
  claim has_struts_of(design, bracing, result)

  built = as_built(bracing, design)
  if built == as_built(design.bracing, design) { design.bracing } else { built }
}

// These spec functions judge the functions above, so they mustn't call them.

// Says that `mm` is the design's maximum if the listed spacing moves no joist, and otherwise the
// widest bay that it gives.
spec fn is_spacing_for(design: Floor, listed_mm: Length, mm: Int) -> Bool {
  listed = Floor { ..design, joists: Joists { ..design.joists, max_spacing_mm: listed_mm } }
  if listed.joists_with_timber() == design.joists_with_timber() {
    mm == design.joists.max_spacing_mm
  } else {
    listed.has_no_bay_over(mm) and not listed.has_no_bay_over(mm - 1)
  }
}

spec fn is_wholly_in_opening(floor: Floor, x: Int) -> Bool {
  any opening in floor.openings {
    opening.y_mm == 0
      and opening.width_mm >= floor.width_mm
      and 0 < x - opening.x_mm < opening.length_mm
  }
}

// Returns how many rows of struts the floor has at `x`, given this bracing.
spec fn strutted_rows_at(floor: Floor, bracing: Bracing?, x: Int) -> Int {
  given = bracing else return 0
  if is_wholly_in_opening(floor, x) { 0 } else { given.rows_x_mm.count(row => row == x) }
}

// Says that `bracing` has the listed struts, in just the listed rows that aren't wholly in an
// opening.
spec fn has_struts_of(floor: Floor, listed: Bracing, bracing: Bracing?) -> Bool {
  opaque
  every x: Position {
    strutted_rows_at(floor, bracing, x) == strutted_rows_at(floor, listed, x)
      and if strutted_rows_at(floor, listed, x) > 0 {
        bracing is some(given) and Bracing { ..given, rows_x_mm: listed.rows_x_mm } == listed
      }
  }
}

// Says that `after` is `before` with this improvement, and no other change.
pub spec fn Improvement.turns(self, before: Floor, after: Floor) -> Bool {
  opaque
  identical(after, Floor {
    ..before,
    joists: Joists {
      ..before.joists,
      depth_mm: @joist_depth_mm else before.joists.depth_mm,
      max_spacing_mm: after.joists.max_spacing_mm,
    },
    bracing: after.bracing,
    topping: @topping else before.topping,
    damping_percent: @damping_percent else before.damping_percent,
  })
    and match @joist_spacing_mm {
      some(listed_mm) => is_spacing_for(before, listed_mm, after.joists.max_spacing_mm)
      none => after.joists.max_spacing_mm == before.joists.max_spacing_mm
    }
    and match @bracing {
      some(listed) => has_struts_of(before, listed, after.bracing)
      none => identical(after.bracing, before.bracing)
    }
}

// Returns the floor to simulate for this improvement.
pub fn Improvement.applied_to(self, design: Floor) -> Floor {
  claim @turns(design, result)
  claim if @joist_spacing_mm is some(spacing) { result.has_no_bay_over(spacing) }

  var improved = copy design
  if @joist_depth_mm is some(depth) { improved.joists.depth_mm = depth }
  if @joist_spacing_mm is some(spacing) {
    improved.joists.max_spacing_mm = spacing_to_model(design, spacing)
  }

  if @bracing is some(bracing) { improved.bracing = bracing_to_model(design, bracing) }
  if @topping is some(topping) { improved.topping = topping }
  if @damping_percent is some(damping) { improved.damping_percent = damping }
  improved
}

spec fn Improvement.set_out_on(self, design: Floor) -> Floor {
  spaced_at(design, @joist_spacing_mm else design.joists.max_spacing_mm)
}

// Two improvements that differ only in name, price and spacing, and put the joists in the same
// places, give the very same floor to simulate.
pub proof fn same_joists_give_same_floor(design: Floor, first: Improvement, second: Improvement) {
  require identical(second, Improvement {
    ..first,
    name: second.name,
    cost_eur: second.cost_eur,
    joist_spacing_mm: second.joist_spacing_mm,
  })

  require first.set_out_on(design).joists_with_timber()
    == second.set_out_on(design).joists_with_timber()
  claim if first.applied_to(design) returns a and second.applied_to(design) returns b {
    identical(a, b)
  }

  (one, other) = (first.set_out_on(design), second.set_out_on(design))

  prove if one.widest_bay_mm() returns a and other.widest_bay_mm() returns b { a == b }
}

fn Improvement.lists_other_bracing_than(self, design: Floor) -> Bool {
  @bracing is some(bracing) and as_listed(bracing) != as_listed(design.bracing)
}

pub spec fn Improvement.keeps_to_spacing_of(self, design: Floor) -> Bool {
  @applied_to(design).has_no_bay_over(design.joists.max_spacing_mm)
}

// Refuses an improvement that changes nothing or doesn't fit. Every row that it lists is checked,
// and counts as a change, even if it gets no struts. The design has to have passed its own check.
pub fn Improvement.check(self, design: Floor) {
  claim if succeeds { @keeps_to_spacing_of(design) }

  who = "improvement \"{@name}\""
  improved = @applied_to(design)
  if improved == design and not @lists_other_bracing_than(design) {
    fail refuse("{who} changes nothing")
  }

  improved.check_joists() catch fault { fail refuse("{who}: {fault}") }
  if @bracing is some(bracing) {
    design.check_rows(bracing) catch fault { fail refuse("{who}: {fault}") }
  }

  // The design's maximum holds for every option, whatever spacing it's laid out at.
  (widest, most) = (improved.widest_bay_mm(), design.joists.max_spacing_mm)
  if widest > most {
    fail refuse("{who}: joists would be {widest} mm apart, and max_spacing_mm is {most}")
  }
}
