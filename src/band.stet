// Symmetric matrices whose entries all lie near the diagonal, as a beam grid's do.

import math

// Each row keeps its diagonal entry and the `reach` entries to the left of it.
pub type Band { pub readonly size: Size, reach: Size, entries: List<F64> }

pub fn Band.new(size: Size, reach: Size) -> Band {
  Band { size, reach, entries: List.filled(size * (reach + 1), 0.0) }
}

fn Band.first_column(self, row: Int) -> Int { max(row - @reach, 0) }

fn Band.index(self, row: Int, column: Int) -> Int { (row + 1) * @reach + column }

// Adds to an entry on or below the diagonal, and so to its mirror image.
pub fn Band.add(edit self, row: Int, column: Int, value: F64) {
  require @first_column(row) <= column <= row

  @entries[@index(row, column)] += value
}

pub fn Band.at(self, row: Int, column: Int) -> F64 {
  require (row - column).abs() <= @reach

  @entries[@index(max(row, column), min(row, column))]
}

// L and D of a matrix that equals L D Lᵀ. D takes the place of L's diagonal, which is all ones.
pub type Factors { packed: Band }

pub simd fn Band.factored(take self) -> Factors {
  var band = self
  var scaled = List.filled(band.size, 0.0)  // the current row of L D
  for row in 0..band.size {
    first = band.first_column(row)
    diagonal = band.entries[band.index(row, row)]
    var pivot = diagonal
    for column in first..row {
      earlier = band.entries[band.index(column, first)..band.index(column, column)]
      scaled[column] =
        band.entries[band.index(row, column)] - math.dot(earlier, scaled[first..column])
      entry = scaled[column] / band.entries[band.index(column, column)]
      band.entries[band.index(row, column)] = entry
      pivot -= entry * scaled[column]
    }

    // A pivot that cancels exactly can't be divided by. One within rounding of it serves as well.
    if pivot == 0.0 { pivot = -F64.epsilon() * max(diagonal.abs(), 1.0) }
    band.entries[band.index(row, row)] = pivot
  }

  Factors { packed: band }
}

// By Sylvester's law of inertia, the pivots have the same signs as the eigenvalues.
pub fn Factors.negative_eigenvalues(self) -> Size {
  var count = 0
  for row in 0..@packed.size {
    if @packed.entries[@packed.index(row, row)] < 0.0 { count += 1 }
  }

  count
}

pub simd fn add_scaled(edit total: [F64], scale: F64, vector: [F64]) {
  require total.size == vector.size

  for i in 0..total.size { total[i] += scale * vector[i] }
}

// Returns the x for which the matrix times x is `load`.
pub simd fn Factors.solve(self, take load: List<F64>) -> List<F64> {
  require load.size == @packed.size

  band = @packed
  var x = load
  for row in 0..band.size {
    first = band.first_column(row)
    known = math.dot(band.entries[band.index(row, first)..band.index(row, row)], x[first..row])
    x[row] -= known
  }

  for row in 0..band.size { x[row] /= band.entries[band.index(row, row)] }

  for row in reverse 0..band.size {
    first = band.first_column(row)
    known = x[row]
    add_scaled(
      edit x[first..row],
      -known,
      band.entries[band.index(row, first)..band.index(row, row)],
    )
  }

  x
}

// Returns those entries of the matrix's inverse that lie within its band, for about the work of
// factoring it. By Takahashi's equations, each column follows from L's and from the later ones.
pub simd fn Factors.inverse_band(self) -> Band {
  band = @packed
  var inverse = Band(band.size, band.reach)
  for column in reverse 0..band.size {
    next = column + 1
    below = List.filled_by(min(band.reach, band.size - next), i => band.at(next + i, column))

    // This is the inverse's later rows and columns, times that column of L.
    var product = List.filled(below.size, 0.0)
    for i, factor in below {
      row = inverse.entries[band.index(next + i, next)..band.index(next + i, next + i) + 1]
      product[i] = math.dot(row, below[..i + 1])
      add_scaled(edit product[..i], factor, row[..i])
    }

    for i, entry in product { inverse.add(next + i, column, -entry) }
    inverse.add(column, column, 1.0 / band.at(column, column) + math.dot(below, product))
  }

  inverse
}
