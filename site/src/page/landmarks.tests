// Finds where things should be on the first screen, for the page's tests to look at.
import math
import ../cell { Cell }
import ../flares { Flare }
import ../patches
import ../rings { CellId, Point }
import ../session
import ../stage
import ../stars
import ../world { World }

// The world on the first screen. Tests look in it to learn where things should be drawn.
pub fn first_world() -> World { World(:spiral, session.first_seed) }

// The place, outside the crowded core, whose cell and its neighbors score the most.
pub fn best_place(world: World, score: fn(Cell) -> Int) -> Point {
  (rotation, cells) = (world.rotation(), world.galaxy.disc.cells)
  var best = Point.zero(), most = Int.min_value()
  for id in rings.first_cell(25)..rings.first_cell(65) {
    total = score(cells[id]) + rotation.neighbors(id).sum(other => score(cells[other]))
    if total > most { (best, most) = (rotation.center_of(id), total) }
  }

  best
}

// The place of the luckiest flare that fits, outside the crowded core.
pub fn brightest_flare(world: World, fits: fn(Flare) -> Bool) -> Point {
  found = flares.all_in(world).filter(flare => flare.at.length() > 25 and fits(flare))
  (found.max_by(flare => flare.luck) else panic("no flare fits")).at.to_f64()
}

pub fn place_of(world: World, orbit: stage.Orbit) -> Point {
  angle = world.rotation().turns_at(rings.radius_of(orbit.ring)) * math.tau
  orbit.start.to_f64().rotate(Point { x: angle.cos(), y: angle.sin() })
}

// The place of the brightest star of this age that's lit, out where the sky behind it is dark.
pub fn brightest_star(world: World, age: stars.Age) -> Point {
  lit = stars.scatter().filter(star => {
    patch = patches.Patch.of(world.galaxy.disc.cells[star.cell])
    star.age == age and star.orbit.ring > 30 and star.presence(patch) > 0.5
  })

  star = lit.max_by(star => star.light.g) else panic("no such star is lit")
  place_of(world, star.orbit)
}

pub fn circle(center: Point, radius: F64, count: Size) -> List<Point> {
  List.filled_by(count, k => {
    angle = F64(k) / F64(count) * math.tau
    center + Point { x: angle.cos(), y: angle.sin() } * radius
  })
}

// Where the rotation takes a place in this time.
pub fn carried(at: Point, seconds: F64) -> Point {
  rings.Rotation {}.carry(at, rings.Rotation { traveled: seconds * 9.0 })
}

// The centers of `count` cells, spread evenly over all those that fit.
pub fn some_places(world: World, count: Size, fits: fn(CellId) -> Bool) -> List<Point> {
  found = List.filled_by(rings.cell_count, id => id).filter(id => fits(id))
  if found.size < count { panic("too few cells fit") }
  List.filled_by(count, k => world.rotation().center_of(found[k * found.size / count]))
}

// Whether a cell and its neighbors all fit. The picture blurs them together.
pub fn is_amid(world: World, id: CellId, fits: fn(Cell) -> Bool) -> Bool {
  cells = world.galaxy.disc.cells
  fits(cells[id]) and world.rotation().neighbors(id).all(other => fits(cells[other]))
}

// Whether a cell could be sparked, and has this many hundredths of a percent of ash in its cloud.
pub fn is_ready_with(cell: Cell, least: Int, most: Int) -> Bool {
  cell.can_form_stars() and least <= cell.cold.ash() * 10_000 / cell.cold.mass() <= most
}
