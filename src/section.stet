// The stiffness and mass of a floor's members, in newtons, metres and kilograms.

import ./floor { Bracing, Floor, Joists, Layer }

pub fn metres(mm: Int) -> F64 { F64(mm) / 1000.0 }

fn pascals(n_mm2: F64) -> F64 { n_mm2 * 1e6 }

// `bending` is EI and `torsion` is GJ.
pub data Section { bending: F64, torsion: F64, kg_per_m: F64 }

pub fn Section.times(self, factor: F64) -> Section {
  Section { bending: @bending * factor, torsion: @torsion * factor, kg_per_m: @kg_per_m * factor }
}

pub fn Section.plus(self, other: Section) -> Section {
  Section {
    bending: @bending + other.bending,
    torsion: @torsion + other.torsion,
    kg_per_m: @kg_per_m + other.kg_per_m,
  }
}

pub fn of_joist(joists: Joists) -> Section {
  (width, depth) = (metres(joists.width_mm), metres(joists.depth_mm))
  (short, long) = (min(width, depth), max(width, depth))

  // Roark's torsion constant for a solid rectangle.
  ratio = short / long
  constant = long * short.powi(3) * (1.0 / 3.0 - 0.21 * ratio * (1.0 - ratio.powi(4) / 12.0))
  Section {
    bending: pascals(joists.e_n_mm2) * width * depth.powi(3) / 12.0,
    torsion: pascals(joists.g_n_mm2) * constant,
    kg_per_m: joists.density_kg_m3 * width * depth,
  }
}

// Strips that run the other way supply the other half of a plate's resistance to twisting.
fn of_layer(layer: Layer) -> Section {
  thickness = metres(layer.thickness_mm)
  Section {
    bending: pascals(layer.e_n_mm2) * thickness.powi(3) / 12.0,
    torsion: pascals(layer.g_n_mm2) * thickness.powi(3) / 6.0,
    kg_per_m: layer.density_kg_m3 * thickness,
  }
}

// Returns a strip, one metre wide, of all that the joists carry.
pub fn of_deck(floor: Floor) -> Section {
  bare = of_layer(floor.decking)
    .plus(Section { bending: 0, torsion: 0, kg_per_m: floor.extra_mass_kg_m2 })
  if floor.topping is some(topping) { bare.plus(of_layer(topping)) } else { bare }
}

pub data Strut { vertical_n_m: F64, kg: F64 }

// Returns one diagonal of cross bracing. Its timber and the fasteners at both ends act in series.
pub fn of_strut(bracing: Bracing, gap: F64, joist_depth: F64) -> Strut {
  length = gap.hypot(joist_depth)
  area = metres(bracing.width_mm) * metres(bracing.depth_mm)
  axial_n_m =
    1.0 / (length / (pascals(bracing.e_n_mm2) * area) + 2.0 / (1000.0 * bracing.slip_n_mm))
  Strut {
    vertical_n_m: axial_n_m * (joist_depth / length).powi(2),
    kg: bracing.density_kg_m3 * area * length,
  }
}
