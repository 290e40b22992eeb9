const rotations = [Rotation {}, Rotation { traveled: 37.3 }, Rotation { traveled: 1e7 }]

test "the rings share out all the cells, in order" {
  var next = 0
  for ring in 0..ring_count {
    expect first_cell(ring) == next
    next += cells_in(ring)
    expect ring_of(first_cell(ring)) == ring and ring_of(next - 1) == ring
  }

  expect next == cell_count
}

test "every cell is found at its own center" {
  rotation = rotations[each(0..3)]
  for id in 0..cell_count { expect rotation.cell_at(rotation.center_of(id)) == id }
}

expect Rotation {}.cell_at(vec2(79.9, 0.0)) is not none
expect Rotation {}.cell_at(vec2(0.0, -80.0)) is none

test "each ring turns more slowly than the one inside it" {
  rotation = Rotation { traveled: 100.0 }
  for ring in 1..ring_count {
    expect 0.0 < rotation.turns_at(radius_of(ring)) < rotation.turns_at(radius_of(ring - 1))
  }
}

test "a cell's neighbors are six other cells close by, or four at the center and the rim" {
  rotation = rotations[each(0..3)]
  for id in 0..cell_count {
    neighbors = rotation.neighbors(id)
    expect neighbors.size == if 0 < ring_of(id) < ring_count - 1 { 6 } else { 4 }
    for other in neighbors {
      // The innermost cells are wedges a third of a turn wide, so they reach a little farther.
      farthest = if ring_of(other) == 0 { 1.81 } else { 1.7 }
      expect 0.5 < (rotation.center_of(other) - rotation.center_of(id)).length() < farthest
    }
  }
}

test "a cell's neighbors are the two beside it, and two side by side in each ring next to it" {
  rotation = rotations[each(0..3)]
  for id in 0..cell_count {
    for pair in rotation.neighbors(id).chunks(2) {
      ring = ring_of(pair[0])
      apart = (pair[1] - pair[0]).floor_mod(cells_in(ring))
      expect ring_of(pair[1]) == ring and apart == if ring == ring_of(id) { 2 } else { 1 }
    }
  }
}

test "the cells near a point are those that a search of them all finds" {
  (rotation, point) = (rotations[1], vec2(each(0.0, 20.3, -78.0, 500.0), 1.5))
  var expected = List<CellId>()
  for id in 0..cell_count {
    if (rotation.center_of(id) - point).length() <= 4.0 { expected.push(id) }
  }

  expect rotation.cells_near(point, 4.0) == expected
}
