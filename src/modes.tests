import math { tau }
import ./beams { beam_hz, beam_job }
import ./floor { Bracing, Opening, Sides }
import ./job { Job }
import ./mode_count { has_modes_over }
import ./samples { room, screed_layer, struts }
import ./study

test "a higher cutoff retains more modes, and leaves the lower ones as they were" {
  (few, many) = (Modes.of(room(), 30).frequencies_hz(), Modes.of(room(), 50).frequencies_hz())
  expect few.size == many.count(hz => hz < 30.0) and many.size > few.size
  expect many.is_sorted() and many.all(hz => hz < 50.0)
  for i, hz in few { expect hz.is_near(many[i], 0.01) }
}

// A simply supported beam's nth frequency is n² times its first.
test "a cutoff above the default retains the beam's higher modes" {
  first_hz = beam_hz(4)
  job = Job { ..beam_job(), modes_up_to_hz: 450, time_step_ms: 0.2 }
  found = study.run(job).outcomes[0].modes_hz.map(hz => F64(hz.units) / 1000.0)
  expect 25.0 * first_hz < 450.0 and found.all(hz => hz < 450.0)
  for n in 1..=5 {
    expect found.any(hz => (hz / first_hz / F64(n * n)).is_near(1, 0.001))
  }
}

test "a floor that is stiffer than the cutoff retains modes up to twice its first" {
  all_hz = Modes.of(room(), 50).frequencies_hz()
  expect Modes.of(room(), each(1.0, 15.0)).frequencies_hz().size
    == all_hz.count(hz => hz < 2.0 * all_hz[0])
}

test "a floor with no joist between its side walls is refused" {
  expect Modes.of(Floor { ..room(), width_mm: 600 }, 80) fails Refusal {
    reason: "every joist rests on a wall, so there is nothing to vibrate",
  }
}

// A plain version, which finds all of a structure's frequencies at once. It works out the whole
// flexibility matrix, and rotates it until it's diagonal. It has no count, cutoff or subspace.
fn all_frequencies_hz(structure: Structure) -> List<F64> {
  masses = structure.masses
  moving = List.filled_by(masses.size, i => i).filter(i => masses[i] > 0.0)
  factors = structure.stiffness.factored()
  var matrix = moving.map(loaded => {
    sinking = factors.solve(List.filled_by(masses.size, i => if i == loaded { 1.0 } else { 0.0 }))
    moving.map(i => sinking[i] * (masses[i] * masses[loaded]).sqrt())
  })

  for _ in 0..8 {
    for q in 0..moving.size {
      for p in 0..q {
        if matrix[p][q].abs() <= 1e-9 * (matrix[p][p] * matrix[q][q]).sqrt() { continue }
        angle = 0.5 * (2.0 * matrix[p][q] / (matrix[q][q] - matrix[p][p])).atan()
        (cos, sin) = (angle.cos(), angle.sin())
        for k in 0..moving.size {
          (a, b) = (matrix[p][k], matrix[q][k])
          matrix[p][k] = cos * a - sin * b
          matrix[q][k] = sin * a + cos * b
        }

        for edit row in matrix {
          (row[p], row[q]) = (cos * row[p] - sin * row[q], sin * row[p] + cos * row[q])
        }
      }
    }
  }

  List.filled_by(moving.size, i => 1.0 / (tau * matrix[i][i].sqrt())).sorted_by(hz => hz)
}

fn expect_every_mode(floor: Floor, cutoff_hz: Cutoff) {
  modes = Modes.of(floor, cutoff_hz)
  all_hz = all_frequencies_hz(modes.grid.structure(floor))
  expected = all_hz.filter(hz => hz < max(cutoff_hz, 2.0 * all_hz[0]))
  found = modes.frequencies_hz()
  expect found.size == expected.size
  for i, hz in found { expect (hz / expected[i]).is_near(1, 1e-6) }

  // Counting alone tells a floor that is exactly at a limit from one that is over it.
  expect not has_modes_over(floor, cutoff_hz, expected.size)
  expect has_modes_over(floor, cutoff_hz, expected.size - 1)
}

type Tenths = Int where 0 <= it <= 9
type Hertz = Int where 1 <= it <= 160

test "the retained modes are just those that a plain version finds" (
  second_span: Tenths?,
  sides: Sides,
  opening_at: Tenths?,
  row_at: Tenths?,
  has_screed: Bool,
  cutoff: Hertz,
) {
  var floor = Floor { ..room(), width_mm: 1800, sides }
  if second_span is some(n) { floor.spans_mm.push(200 * (n + 1)) }
  if opening_at is some(n) {
    floor.openings.push(Opening { x_mm: 300 * n, y_mm: 600, length_mm: 1000, width_mm: 1200 })
  }

  if row_at is some(n) { floor.bracing = Bracing { ..struts(), rows_x_mm: [400 * n] } }
  if has_screed { floor.topping = screed_layer() }
  expect_every_mode(floor, F64(cutoff))
}

test "no mode is missed where joists that are hardly joined have almost the same frequency" {
  var floor = Floor { ..room(), sides: :free }
  floor.decking.e_n_mm2 = 1
  expect_every_mode(floor, each(1.0, 30.0, 160.0))
}

test "no mode is missed where twice the first mode takes over from the cutoff" {
  expect_every_mode(room(), F64(each(14..36)))
}

test "no mode is missed at the highest cutoff that a job can ask for" {
  floor = Floor { ..room(), spans_mm: [600], width_mm: 1200 }
  expect_every_mode(floor, 10_000)
}
