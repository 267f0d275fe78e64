// The enclosing range: the smallest convex area of the globe that holds every sighting.
//
// The sightings are projected from the Earth's center onto a plane that touches it among them.
// That turns great circles into straight lines, so the plane's convex hull is the globe's too, and
// the poles and longitude 180 are like anywhere else.
import math { pi }
import ./sighting { Sighting, earth_radius_km }

// A place on the plane, in Earth radii to the east and north of where it touches.
pub data Point { x: F64, y: F64 }

pub type Hull =
  // The corners run counterclockwise. There are fewer than three if the sightings are in line.
  // There's a point for each sighting, in order.
  | outline(corners: List<Point>, points: List<Point>, steradians: F64)
  // No half of the Earth holds all of the sightings, so only the whole of it encloses them.
  | whole_earth

pub fn Hull.of(sightings: [Sighting]) -> Hull {
  if sightings.is_empty() { return :outline([], [], 0.0) }

  places = sightings.map(seen => Vector.toward(seen))
  center = hemisphere_center(places) else return :whole_earth
  points = project(places, center)
  corners = convex_corners(points)

  // The area is measured on the globe. On the plane its rounding would change with the center, by
  // enough for another sighting to take a km² off a very long range.
  var total = 0.0
  for at, corner in corners {
    total += solid_angle(center, places[corner], places[corners[(at + 1) % corners.size]])
  }

  // Rounding can leave a line's area just below 0.
  :outline(corners.map(corner => points[corner]), points, total.abs())
}

pub fn Hull.km2(self) -> F64 {
  steradians = match self {
    :outline(_, _, enclosed) => enclosed
    :whole_earth => 4.0 * pi
  }

  steradians * earth_radius_km.powi(2)
}

pub fn Hull.whole_km2(self) -> Int {
  @km2().floor().to_int() else panic("a range is no larger than the Earth")
}

data Vector { x: F64, y: F64, z: F64 }

fn Vector.toward(seen: Sighting) -> Vector {
  (latitude, longitude) = (sighting.to_radians(seen.latitude), sighting.to_radians(seen.longitude))
  Vector {
    x: latitude.cos() * longitude.cos(),
    y: latitude.cos() * longitude.sin(),
    z: latitude.sin(),
  }
}

fn Vector.dot(self, other: Vector) -> F64 { @x * other.x + @y * other.y + @z * other.z }

fn Vector.length(self) -> F64 { @dot(self).sqrt() }

fn Vector.times(self, factor: F64) -> Vector {
  Vector { x: @x * factor, y: @y * factor, z: @z * factor }
}

fn Vector.plus(self, other: Vector) -> Vector {
  Vector { x: @x + other.x, y: @y + other.y, z: @z + other.z }
}

fn Vector.minus(self, other: Vector) -> Vector { @plus(other.times(-1.0)) }

fn Vector.cross(self, other: Vector) -> Vector {
  Vector {
    x: @y * other.z - @z * other.y,
    y: @z * other.x - @x * other.z,
    z: @x * other.y - @y * other.x,
  }
}

// A circle on the globe. `reach` is the cosine of its radius, so it's 0 for a hemisphere.
data Cap { center: Vector, reach: F64 }

// A place at the very rim of a hemisphere would be projected to infinity. This is about 6 m.
const rim_margin = 1e-6

// Returns a direction that's less than 90° from every place, if there is one.
//
// It keeps the smallest cap around a few outliers, and adds the place that's farthest outside it,
// until the cap nearly holds them all or is as large as a hemisphere.
fn hemisphere_center(places: [Vector]) -> Vector? {
  var outliers: List<Vector> = [places[0]]
  var cap = Cap { center: places[0], reach: 1.0 }
  while cap.reach > rim_margin {
    farthest = places.min_by(place => place.dot(cap.center)) else panic("there are sightings")

    // "Nearly" mustn't let a place inside the margin, or whether the range is the whole Earth would
    // depend on the order of the search, and another sighting could halve it.
    reach = farthest.dot(cap.center)
    if reach >= 0.999 * cap.reach and reach > rim_margin { return cap.center }

    cap = try smallest_cap(outliers, farthest)
    outliers.push(farthest)
  }

  none
}

// The newcomer is outside the outliers' own cap, so it's on the rim of the new one, along with one
// or two of them. Returns none if it's exactly opposite the only outlier.
fn smallest_cap(outliers: [Vector], newcomer: Vector) -> Cap? {
  var directions = List<Vector>()
  for at, first in outliers {
    directions.push(first.plus(newcomer))
    for second in outliers[..at] {
      normal = first.minus(newcomer).cross(second.minus(newcomer))
      directions.push(if normal.dot(newcomer) < 0.0 { normal.times(-1.0) } else { normal })
    }
  }

  caps = directions.filter(direction => direction.length() > 0.0).map(direction => {
    center = direction.times(1.0 / direction.length())
    var reach = newcomer.dot(center)
    for outlier in outliers { reach = min(reach, outlier.dot(center)) }
    Cap { center, reach }
  })

  caps.max_by(cap => cap.reach)
}

fn project(places: [Vector], center: Vector) -> List<Point> {
  longitude = center.y.atan2(center.x)
  east = Vector { x: -longitude.sin(), y: longitude.cos(), z: 0.0 }
  north = center.cross(east)
  places.map(place => Point {
    x: place.dot(east) / place.dot(center),
    y: place.dot(north) / place.dot(center),
  })
}

// Returns the positions of the points that are corners. This is Andrew's monotone chain.
fn convex_corners(points: [Point]) -> List<Int> {
  var by_x = List.filled_by(points.size, at => (points[at], at))
  by_x.sort_by(((point, _)) => (point.x, point.y))
  (lower_chain(by_x) + lower_chain(by_x.reversed())).map(((_, at)) => at)
}

// Leaves off the last point, which begins the other chain.
fn lower_chain(points: [(Point, Int)]) -> List<(Point, Int)> {
  var chain = List<(Point, Int)>()
  for (point, at) in points {
    while chain.size >= 2 and turn(chain[chain.size - 2].0, chain[chain.size - 1].0, point) <= 0.0 {
      _ = chain.pop()
    }

    chain.push((point, at))
  }

  _ = chain.pop()
  chain
}

// This is above 0 if the way from a through b to c turns left. It multiplies the two legs, and
// not two lines from a, so that a short leg isn't lost in the rounding of a long one.
fn turn(a: Point, b: Point, c: Point) -> F64 {
  (b.x - a.x) * (c.y - b.y) - (b.y - a.y) * (c.x - b.x)
}

// Returns the area of the triangle between an edge and the center, on a globe of radius 1, by Van
// Oosterom and Strackee's formula. It's negative if the edge runs clockwise. Writing it with the
// sum of the corners keeps it accurate when they're at nearly opposite ends of the Earth.
fn solid_angle(center: Vector, from: Vector, to: Vector) -> F64 {
  sum = from.plus(to)
  2.0 * center.dot(from.cross(sum)).atan2(sum.dot(sum) / 2.0 + sum.dot(center))
}
