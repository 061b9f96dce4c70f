import random

type Few = Int where 0 <= it <= 12

test "solving undoes multiplying" (size: Few, reach: Few, seed: u32) {
  var rng = random.new(seed)
  x = List.filled_by(size, _ => rng.float())
  var band = Band(size, reach), load = List.filled(size, 0.0)
  for row in 0..size {
    for column in max(row - reach, 0)..=row {
      value = rng.float() - 0.5 + if row == column { 20.0 } else { 0.0 }
      band.add(row, column, value)
      load[row] += value * x[column]
      if column != row { load[column] += value * x[row] }
    }
  }

  for i, found in band.factored().solve(load) { expect found.is_near(x[i], 1e-12) }
}

test "the inverse's band has what solving for each unit load gives" (
  size: Few,
  reach: Few,
  seed: u32,
) {
  var rng = random.new(seed), band = Band(size, reach)
  for row in 0..size {
    band.add(row, row, 20)
    for column in max(row - reach, 0)..=row { band.add(row, column, rng.float() - 0.5) }
  }

  factors = band.factored()
  inverse = factors.inverse_band()
  for column in 0..size {
    load = List.filled_by(size, i => if i == column { 1.0 } else { 0.0 })
    for row, expected in factors.solve(load) {
      if (row - column).abs() <= reach { expect inverse.at(row, column).is_near(expected, 1e-15) }
    }
  }
}

// Unshifted, this matrix has the eigenvalues 2 - 2 cos(kπ/5): 0.38, 1.38, 2.62 and 3.62.
fn eigenvalues_below(shift: F64) -> Int {
  var band = Band(4, 1)
  for row in 0..4 {
    band.add(row, row, 2.0 - shift)
    if row > 0 { band.add(row, row - 1, -1) }
  }

  band.factored().negative_eigenvalues()
}

test eigenvalues_below {
  0.3 => 0
  1.0 => 1  // the second pivot is exactly 0
  2.0 => 2  // and here the first
  2.7 => 3
  3.7 => 4
}
