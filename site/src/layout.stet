// Where things are in the drawing, in the SVG's own units.
import math { tau }
import ./colony { Colony, Pair }
import ./hex { Cell }

// These make regular hexagons, so that a shape drawn for two nests can be turned to fit any two.
const column_width = 80.0
const row_height = 138.56

const nest_radius = 92.0
const margin = 130.0
const beach_width = 112.0
const coast_points = 26

pub data Point { x: F64, y: F64 }

pub fn Point.svg(self) -> Text { "{@x.to_fixed(1)} {@y.to_fixed(1)}" }

pub fn Point.distance_to(self, other: Point) -> F64 { (other.x - @x).hypot(other.y - @y) }

pub fn Point.halfway_to(self, other: Point) -> Point {
  Point { x: (@x + other.x) / 2.0, y: (@y + other.y) / 2.0 }
}

pub fn center(cell: Cell) -> Point {
  Point { x: margin + F64(cell.column) * column_width, y: margin + F64(cell.row) * row_height }
}

pub fn nest(flock: Colony, bird: Int) -> Point { center(flock.birds[bird].cell) }

pub fn bird_at(flock: Colony, point: Point) -> Int? {
  nearest = try flock.ids().min_by(bird => nest(flock, bird).distance_to(point))
  if nest(flock, nearest).distance_to(point) < nest_radius { nearest } else { none }
}

// The middle of the side that two nests share.
pub fn border(flock: Colony, pair: Pair) -> Point {
  nest(flock, pair.low).halfway_to(nest(flock, pair.high))
}

// The width and height of a box that holds two nests.
pub fn span(flock: Colony, pair: Pair) -> Point {
  (here, there) = (nest(flock, pair.low), nest(flock, pair.high))
  Point {
    x: (there.x - here.x).abs() + 2.0 * nest_radius,
    y: (there.y - here.y).abs() + 2.0 * nest_radius,
  }
}

// The direction from one bird to another, in degrees clockwise from the right.
pub fn bearing(flock: Colony, bird: Int, other: Int) -> F64 {
  (here, there) = (nest(flock, bird), nest(flock, other))
  ((there.y - here.y).atan2(there.x - here.x) * 360.0 / tau).round()
}

// The bottom right corner of the drawing.
pub fn extent(flock: Colony) -> Point {
  corner = center(Cell {
    column: flock.birds.map(bird => bird.cell.column).max() else 0,
    row: flock.birds.map(bird => bird.cell.row).max() else 0,
  })

  Point { x: corner.x + margin, y: corner.y + margin }
}

// The empty cells that have nests all round them.
pub fn ponds(flock: Colony) -> List<Point> {
  cells = flock.birds.map(bird => bird.cell)
  cells
    .map(cell => Cell { ..cell, column: cell.column + 2 })
    .filter(gap => not cells.has(gap) and cells.count(cell => cell.touches(gap)) == 6)
    .map(center)
}

// A smooth, closed SVG path round all the nests.
pub fn coast(flock: Colony) -> Text {
  points = List.filled_by(coast_points, i => shoreline(flock, tau * F64(i) / F64(coast_points)))
  var path = "M{points[coast_points - 1].halfway_to(points[0]).svg()}"
  for i, point in points {
    path += "Q{point.svg()} {point.halfway_to(points[(i + 1) % coast_points]).svg()}"
  }

  path + "Z"
}

// Wades in from the sea toward the middle of the island, until it reaches some nest's beach.
fn shoreline(flock: Colony, angle: F64) -> Point {
  middle = extent(flock).halfway_to(Point { x: 0.0, y: 0.0 })
  var reach = middle.x + middle.y
  while reach > 0.0 {
    point = Point { x: middle.x + reach * angle.cos(), y: middle.y + reach * angle.sin() }
    if flock.birds.any(bird => center(bird.cell).distance_to(point) < beach_width) { return point }
    reach -= 3.0
  }

  middle
}
