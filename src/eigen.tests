const spring_n_m = 1e6
const mass_kg = 50.0

// Separate, equal chains of masses, each between two walls. A point with no mass lies between
// every two springs, as a beam's rotations do.
fn chains(count: Size, masses_each: Size) -> Structure {
  each_size = 2 * masses_each + 1
  var stiffness = Band(count * each_size, 1), masses = List<F64>()
  for i in 0..count * each_size {
    stiffness.add(i, i, 2.0 * spring_n_m)
    if i % each_size > 0 { stiffness.add(i, i - 1, -spring_n_m) }
    masses.push(if i % each_size % 2 == 1 { mass_kg } else { 0 })
  }

  Structure { stiffness, masses }
}

fn chain_hz(number: Int, masses_each: Size) -> F64 {
  angle = math.pi * F64(number) / F64(2 * (masses_each + 1))
  2.0 * (spring_n_m / 2.0 / mass_kg).sqrt() * angle.sin() / tau
}

type Copies = Int where 1 <= it <= 3
type Masses = Int where 1 <= it <= 12
type Cutoff = Int where 1 <= it <= 40

test "every mode below the cutoff is found, even where several coincide" (
  count: Copies,
  masses_each: Masses,
  cutoff: Cutoff,
) {
  expected = List
    .filled_by(count * masses_each, i => chain_hz(i / count + 1, masses_each))
    .filter(hz => hz < F64(cutoff))
  structure = chains(count, masses_each)
  modes = structure.modes_below(F64(cutoff))
  expect modes.size == expected.size
  for i, mode in modes {
    expect mode.hz.is_near(expected[i], 1e-9)

    // The modes are independent, and each has a modal mass of 1 kg.
    momenta = List.filled_by(mode.shape.size, k => structure.masses[k] * mode.shape[k])
    for j, other in modes {
      expect math.dot(momenta, other.shape).is_near(if i == j { 1 } else { 0 }, 1e-6)
    }
  }
}

test "a shape includes the unknowns that have no mass" {
  shape = chains(1, 1).modes_below(100)[0].shape
  expect shape[1].abs().is_near(1.0 / mass_kg.sqrt(), 1e-12)
  expect shape[0].is_near(shape[1] / 2.0, 1e-12)
}

test "a structure that nothing holds is refused" {
  var stiffness = Band(2, 1)
  for (row, column, value) in [(0, 0, 1.0), (1, 0, -1.0), (1, 1, 1.0)] {
    stiffness.add(row, column, value)
  }

  expect Structure { stiffness, masses: [1.0, 1.0] }.modes_below(10) fails Unstable {}
}
