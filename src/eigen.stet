// Finds the lowest vibration modes of a structure, by subspace iteration.
//
// The number of modes below a frequency is counted first, from the signs of a factorization, so
// that modes which lie close together or coincide aren't missed.

import math { tau }
import random
import ./band { Band, Factors, add_scaled }

// An unknown's mass is 0 if it's a rotation.
pub data Structure { stiffness: Band, masses: List<F64> } where masses.size == stiffness.size

// The shape is scaled to a modal mass of 1 kg.
pub data Mode { hz: F64, shape: List<F64> }

// Part of the structure can move freely, or so nearly that rounding hides its stiffness.
pub data Unstable {}

type Matrix = List<List<F64>>

const tolerance = 1e-7

// The subspace takes in every mode up to this multiple of the cutoff, so that each iteration
// shrinks the error by its square or more.
const margin = 1.5
const max_iterations = 200

pub fn Structure.count_below(self, hz: F64) -> Size {
  var shifted = copy @stiffness
  for i, mass in @masses { shifted.add(i, i, -(tau * hz).powi(2) * mass) }
  shifted.factored().negative_eigenvalues()
}

// Returns every mode below `cutoff_hz`, lowest first.
pub fn Structure.modes_below(self, cutoff_hz: F64) -> List<Mode> {
  claim if succeeds { result.size == @count_below(cutoff_hz) }

  flexibility = Flexibility(self)
  wanted = @count_below(cutoff_hz)
  width = min(@count_below(margin * cutoff_hz) + 4, flexibility.weights.size)

  var rng = random.new(1)
  var basis = List.filled_by(width, _ => flexibility.weights.map(_ => rng.float() - 0.5))
  for _ in 0..max_iterations {
    orthonormalize(edit basis)
    images = basis.map(vector => flexibility.applied_to(vector))
    pairs = eigenpairs(basis.map(vector => images.map(image => math.dot(vector, image))))
    next = pairs.map(pair => combination(images, pair.vector))

    var settled = 0
    while settled < wanted and is_eigenvector(pairs[settled], basis, next[settled]) { settled += 1 }
    if settled == wanted {
      return pairs[..wanted].map(
        pair => flexibility.mode(combination(basis, pair.vector), pair.value)
      )
    }

    basis = next
  }

  fail Unstable {}
}

// The symmetric matrix √M K⁻¹ √M, over just the unknowns that have mass. Its eigenvalues are 1/ω².
type Flexibility { factors: Factors, unknowns: Size, weights: List<(Size, F64)> }

fn Flexibility.new(structure: Structure) -> Flexibility {
  factors = structure.stiffness.factored()
  if factors.negative_eigenvalues() > 0 { fail Unstable {} }

  var weights = List<(Size, F64)>()
  for i, mass in structure.masses {
    if mass > 0.0 { weights.push((i, mass.sqrt())) }
  }

  Flexibility { factors, unknowns: structure.masses.size, weights }
}

fn Flexibility.deflection(self, vector: [F64]) -> List<F64> {
  var load = List.filled(@unknowns, 0.0)
  for i, (unknown, weight) in @weights { load[unknown] = weight * vector[i] }
  @factors.solve(load)
}

fn Flexibility.applied_to(self, vector: [F64]) -> List<F64> {
  deflection = @deflection(vector)
  @weights.map(((unknown, weight)) => weight * deflection[unknown])
}

fn Flexibility.mode(self, vector: [F64], value: F64) -> Mode {
  Mode { hz: 1.0 / (tau * value.sqrt()), shape: @deflection(vector).map(x => x / value) }
}

fn length(vector: [F64]) -> F64 { math.dot(vector, vector).sqrt() }

fn combination(vectors: Matrix, scales: [F64]) -> List<F64> {
  var total = List.filled(vectors[0].size, 0.0)
  for i, vector in vectors { add_scaled(edit total, scales[i], vector) }
  total
}

fn is_eigenvector(pair: Eigenpair, basis: Matrix, image: [F64]) -> Bool {
  var residual = copy image
  add_scaled(edit residual, -pair.value, combination(basis, pair.vector))
  length(residual) <= tolerance * pair.value
}

fn orthonormalize(edit vectors: Matrix) {
  for i in 0..vectors.size {
    var vector = replace(edit vectors[i], [])

    // The second pass removes what rounding left behind in the first.
    for _ in 0..2 {
      for earlier in vectors[..i] { add_scaled(edit vector, -math.dot(vector, earlier), earlier) }
    }

    scale = 1.0 / length(vector)
    vectors[i] = vector.map(x => x * scale)
  }
}

type Eigenpair { value: F64, vector: List<F64> }

simd fn rotate(edit first: [F64], edit second: [F64], cos: F64, sin: F64) {
  require first.size == second.size

  for i in 0..first.size {
    (first[i], second[i]) = (cos * first[i] - sin * second[i], sin * first[i] + cos * second[i])
  }
}

// Solves a small positive definite matrix by Jacobi's method, and returns the largest value first.
// Rows are rotated in pairs until all are at right angles, when each is an eigenvector times its
// eigenvalue.
fn eigenpairs(take matrix: Matrix) -> List<Eigenpair> {
  var rows = matrix, is_settled = false
  while not is_settled {
    is_settled = true
    for j in 1..rows.size {
      for i in 0..j {
        (a, b) = (math.dot(rows[i], rows[i]), math.dot(rows[j], rows[j]))
        overlap = math.dot(rows[i], rows[j])
        if overlap.abs() > 1e-13 * (a * b).sqrt() {
          is_settled = false
          angle = 0.5 * (2.0 * overlap / (b - a)).atan()
          rows.edit_two(
            i,
            j,
            (first, second) => rotate(edit first, edit second, angle.cos(), angle.sin()),
          )
        }
      }
    }
  }

  pairs = rows.map(row => {
    value = length(row)
    Eigenpair { value, vector: row.map(x => x / value) }
  })

  pairs.sorted_by(pair => -pair.value)
}
