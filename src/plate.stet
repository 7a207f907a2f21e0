// How an image lies on the sky, as fitted by least squares to stars whose places are known.
import vectors { Vec2, vec2, vec3 }
import ./shape { Centroid, Point }
import ./sphere { Direction, SkyPlace, TangentPlane, arcseconds }
import ./stats { median }

// The plane is moved until it touches the sky within this many radians of the image's center. That
// takes a few moves for a field of some degrees, and dozens for one of 90.
const center_tolerance = 1e-10
const max_moves = 200

// A star's measured center, and where it's known to be on the sky.
pub data Anchor { centroid: Centroid, direction: Direction }

// A place on the sky, and its rms distance from the true one, in arcseconds.
pub data Position { place: SkyPlace, error: F64 }

// The mean of the anchors' centers, and the sums of the products of their offsets from it.
type Layout { size: F64, mean: Point, xx: F64, xy: F64, yy: F64 }

fn Layout.of(anchors: [Anchor]) -> Layout {
  size = F64(anchors.size)
  mean = Point {
    x: anchors.sum(anchor => anchor.centroid.point.x) / size,
    y: anchors.sum(anchor => anchor.centroid.point.y) / size,
  }

  var layout = Layout { size, mean, xx: 0.0, xy: 0.0, yy: 0.0 }
  for anchor in anchors {
    offset = layout.offset(anchor.centroid.point)
    layout.xx += offset.x * offset.x
    layout.xy += offset.x * offset.y
    layout.yy += offset.y * offset.y
  }

  layout
}

fn Layout.offset(self, point: Point) -> Vec2<F64> { vec2(point.x - @mean.x, point.y - @mean.y) }

// How much a value at this point weighs in the fit's slopes along x and y.
fn Layout.slope_weights(self, point: Point) -> Vec2<F64> {
  Vec2 { x, y } = @offset(point)
  vec2(@yy * x - @xy * y, @xx * y - @xy * x) / (@xx * @yy - @xy * @xy)
}

// The fit's variance at this point, as a share of one anchor's.
fn Layout.leverage(self, point: Point) -> F64 {
  1.0 / @size + @offset(point).dot(@slope_weights(point))
}

// The rms distance of the anchors' centers from the straight line that's nearest to them.
pub fn distance_from_line(anchors: [Anchor]) -> F64 {
  Layout { size, xx, xy, yy, .. } = Layout.of(anchors)

  // For a straight line, rounding can leave the difference just below 0.
  (max((xx + yy) / 2.0 - ((xx - yy) / 2.0).hypot(xy), 0.0) / size).sqrt()
}

// A linear map from the image to a plane. It takes the layout's mean to `middle`.
type Mapping {
  plane: TangentPlane,
  layout: Layout,
  middle: Vec2<F64>,
  per_x: Vec2<F64>,
  per_y: Vec2<F64>,
}

// There's none if an anchor is on the far half of the sky.
fn Mapping.fit(anchors: [Anchor], layout: Layout, plane: TangentPlane) -> Mapping? {
  var middle = vec2(0.0, 0.0), per_x = vec2(0.0, 0.0), per_y = vec2(0.0, 0.0)
  for anchor in anchors {
    spot = try plane.project(anchor.direction)
    weights = layout.slope_weights(anchor.centroid.point)
    middle += spot / layout.size
    per_x += spot * weights.x
    per_y += spot * weights.y
  }

  if not (per_x.is_finite() and per_y.is_finite()) { return none }
  Mapping { plane, layout, middle, per_x, per_y }
}

fn Mapping.spot_of(self, point: Point) -> Vec2<F64> {
  offset = @layout.offset(point)
  @middle + @per_x * offset.x + @per_y * offset.y
}

fn Mapping.squared_miss(self, anchor: Anchor) -> F64 {
  known = @plane.project(anchor.direction) else panic("the mapping was fitted to this anchor")
  (known - @spot_of(anchor.centroid.point)).length_squared()
}

// The square of a center's error, carried into the plane.
fn Mapping.variance_of(self, centroid: Centroid) -> F64 {
  (@per_x * centroid.x_error).length_squared() + (@per_y * centroid.y_error).length_squared()
}

// A place in the midst of the anchors, however far off a few of them are.
pub fn place_amid(anchors: [Anchor]) -> SkyPlace {
  along = [0, 1, 2].map(axis => median(anchors.map(anchor => anchor.direction.component(axis))))
  SkyPlace.toward(vec3(along[0], along[1], along[2]))
}

// The plane has to touch where the fit puts `center`, and the fit depends on the plane.
fn centered_mapping(anchors: [Anchor], center: Point) -> Mapping? {
  layout = Layout.of(anchors)
  var plane = TangentPlane.at(place_amid(anchors))
  for _ in 0..max_moves {
    mapping = try Mapping.fit(anchors, layout, plane)
    spot = mapping.spot_of(center)
    if spot.length() < center_tolerance { return mapping }
    plane = TangentPlane.at(plane.place_of(spot))
  }

  none
}

pub type Plate {
  mapping: Mapping,
  // The rms of the anchors' misses, in arcseconds, allowing for the fit's freedom.
  pub readonly scatter: F64,
  // The variance that each anchor is taken to have, in the plane.
  anchor_variance: F64,
}

// There's none if the anchors are on one line, or too far apart on the sky for one plane.
pub fn Plate.fit(anchors: [Anchor], center: Point) -> Plate? {
  require anchors.size > 3

  mapping = try centered_mapping(anchors, center)
  shown = anchors.sum(anchor => mapping.squared_miss(anchor)) / F64(anchors.size - 3)

  // A few anchors can agree by chance, but are never better than their centers.
  measured = anchors.sum(anchor => mapping.variance_of(anchor.centroid)) / F64(anchors.size)
  Plate { mapping, scatter: arcseconds(shown.sqrt()), anchor_variance: max(shown, measured) }
}

pub fn Plate.position_of(self, centroid: Centroid) -> Position {
  fit_variance = @anchor_variance * @mapping.layout.leverage(centroid.point)
  Position {
    place: @mapping.plane.place_of(@mapping.spot_of(centroid.point)),
    error: arcseconds((@mapping.variance_of(centroid) + fit_variance).sqrt()),
  }
}

// The fit's variance at this point, as a share of one anchor's.
pub fn Plate.leverage(self, point: Point) -> F64 { @mapping.layout.leverage(point) }

// The rms distance that each anchor is taken to be off by, in pixels.
pub fn Plate.anchor_error(self) -> F64 {
  (@anchor_variance / @mapping.per_x.cross(@mapping.per_y).abs()).sqrt()
}

// There's none for the far half of the sky, or if the fit squeezes the image onto a line.
pub fn Plate.point_of(self, direction: Direction) -> Point? {
  Mapping { plane, layout, middle, per_x, per_y } = @mapping
  step = (try plane.project(direction)) - middle
  offset = vec2(step.cross(per_y), per_x.cross(step)) / per_x.cross(per_y)
  if not offset.is_finite() { return none }
  Point { x: layout.mean.x + offset.x, y: layout.mean.y + offset.y }
}

// The longest step in the plane that a step of one pixel makes, as a multiple of the shortest.
pub fn Plate.stretch(self) -> F64 {
  // A linear map is the sum of one that turns and one that mirrors. They add up in one direction,
  // and oppose each other in another.
  Mapping { per_x, per_y, .. } = @mapping
  turning = (per_x.x + per_y.y).hypot(per_x.y - per_y.x)
  mirroring = (per_x.x - per_y.y).hypot(per_x.y + per_y.x)
  (turning + mirroring) / (turning - mirroring).abs()
}

// How much the sum of the squared misses would fall without this anchor, if the plane stayed put.
pub fn Plate.saving_without(self, anchor: Anchor) -> F64 {
  // If the others are on one line, the fit goes right through this one, and both sides are about 0.
  @mapping.squared_miss(anchor) / max(1.0 - @mapping.layout.leverage(anchor.centroid.point), 1e-9)
}
