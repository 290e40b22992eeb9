// Where the cells are. Lengths are in ring widths, measured from the galaxy's center, and angles
// are in turns, clockwise on the screen.
import math { tau }
import vectors { vec2 }

pub const ring_count = 80
pub const cell_count = 3 * ring_count * ring_count

// Inside this radius the galaxy turns almost as one piece.
pub const core_radius = 12.0

pub type Ring = Int where 0 <= it < ring_count
pub type CellId = Int where 0 <= it < cell_count
pub type Point = vectors.Vec2<F64>

// Each ring has six more cells than the last, which gives every cell the same area.
pub fn cells_in(ring: Ring) -> Int { 6 * ring + 3 }

pub fn first_cell(ring: Ring) -> CellId { 3 * ring * ring }

pub fn ring_of(id: CellId) -> Ring { (F64(id) / 3.0).sqrt().to_int_clamped(0, ring_count - 1) }

pub fn radius_of(ring: Ring) -> F64 { F64(ring) + 0.5 }

// Where a cell's center was before its ring began to turn.
pub fn starting_angle(id: CellId) -> F64 {
  ring = ring_of(id)
  (F64(id - first_cell(ring)) + 0.5) / F64(cells_in(ring))
}

// As in a real galaxy, everything outside the core orbits at about the same speed. So one number,
// the distance `traveled`, places every ring, and the outer rings fall ever further behind.
pub data Rotation { traveled: F64 = 0.0 }

// How far the galaxy has turned at this distance from its center.
pub fn Rotation.turns_at(self, radius: F64) -> F64 {
  @traveled / (tau * (radius * radius + core_radius * core_radius).sqrt())
}

// Where the matter that's now at a point is, or was, under another rotation.
pub fn Rotation.carry(self, point: Point, other: Rotation) -> Point {
  angle = (other.turns_at(point.length()) - @turns_at(point.length())) * tau
  point.rotate(vec2(angle.cos(), angle.sin()))
}

fn Rotation.angle_of(self, id: CellId) -> F64 {
  starting_angle(id) + @turns_at(radius_of(ring_of(id)))
}

pub fn Rotation.center_of(self, id: CellId) -> Point {
  angle = @angle_of(id) * tau
  vec2(angle.cos(), angle.sin()) * radius_of(ring_of(id))
}

fn Rotation.cell_in(self, ring: Ring, angle: F64) -> CellId {
  claim first_cell(ring) <= result < first_cell(ring) + cells_in(ring)

  turns = angle - @turns_at(radius_of(ring))
  slot = ((turns - turns.floor()) * F64(cells_in(ring))).to_int_clamped(0, cells_in(ring) - 1)
  first_cell(ring) + slot
}

// This is none beyond the rim.
pub fn Rotation.cell_at(self, point: Point) -> CellId? {
  ring = try Ring.of(try point.length().floor().to_int())
  @cell_in(ring, point.y.atan2(point.x) / tau)
}

// The two cells beside this one in its ring, and the nearest two in each ring next to it.
pub fn Rotation.neighbors(self, id: CellId) -> List<CellId> {
  // No cell is blasted twice.
  claim every later in 0..result.size {
    every earlier in 0..later { result[earlier] != result[later] }
  }

  (home, angle) = (ring_of(id), @angle_of(id))
  var found = List<CellId>()
  for ring in max(home - 1, 0)..=min(home + 1, ring_count - 1) {
    // Those found so far are all in rings farther in.
    invariant every cell in found { cell < first_cell(ring) }

    // The second is counted from the first, since on a boundary two angles could round either way.
    apart = if ring == home { 2 } else { 1 }
    behind = @cell_in(ring, angle - F64(apart) / 2.0 / F64(cells_in(ring)))
    ahead = behind + apart
    found.push(behind)
    found.push(
      if ahead < first_cell(ring) + cells_in(ring) { ahead } else { ahead - cells_in(ring) }
    )
  }

  found
}

// The cells whose centers are within `reach` of a point.
pub fn Rotation.cells_near(self, point: Point, reach: F64) -> List<CellId> {
  claim every id in result { (@center_of(id) - point).length() <= reach }

  innermost = (point.length() - reach).to_int_clamped(0, ring_count - 1)
  outermost = (point.length() + reach).to_int_clamped(0, ring_count - 1)
  var found = List<CellId>()
  for id in first_cell(innermost)..first_cell(outermost) + cells_in(outermost) {
    if (@center_of(id) - point).length() <= reach { found.push(id) }
  }

  found
}
