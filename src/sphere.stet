// Places on the sky. They're worked with as vectors, for which ra 0 and the poles aren't special.
import vectors { Vec2, Vec3, vec2, vec3 }

pub type RightAscension = F64 where 0.0 <= it <= 360.0, "has to be from 0 to 360"
pub type Declination = F64 where -90.0 <= it <= 90.0, "has to be from -90 to 90"

// Both are in degrees.
pub data SkyPlace { ra: RightAscension, dec: Declination }

pub SkyPlace is Shown {
  fn text(self) -> Text { "{@ra},{@dec}" }
}

pub SkyPlace is FromText {
  misfit = "has to be RA,DEC in degrees, from 0 to 360 and from -90 to 90"

  fn read(text: Str) -> SkyPlace? {
    (ra, dec) = text.cut(',')
    SkyPlace {
      ra: try RightAscension.of(try ra.trim().to_float()),
      dec: try Declination.of(try dec?.trim().to_float()),
    }
  }
}

// A vector from the center of the sphere. Its length doesn't matter.
pub type Direction = Vec3<F64>

pub fn arcseconds(radians: F64) -> F64 { radians.to_degrees() * 3600.0 }

pub fn SkyPlace.direction(self) -> Direction {
  (ra, dec) = (@ra.to_radians(), @dec.to_radians())
  vec3(dec.cos() * ra.cos(), dec.cos() * ra.sin(), dec.sin())
}

pub fn SkyPlace.toward(direction: Direction) -> SkyPlace {
  SkyPlace {
    ra: direction.y.atan2(direction.x).to_degrees().floor_mod(360.0),
    dec: direction.z.atan2(direction.x.hypot(direction.y)).to_degrees(),
  }
}

// Along a great circle. The cosine alone would lose the digits of a small angle.
pub fn SkyPlace.arcseconds_to(self, other: SkyPlace) -> F64 {
  (from, to) = (@direction(), other.direction())
  arcseconds(from.cross(to).length().atan2(from.dot(to)))
}

// A plane that touches the sky. Its coordinates go east and north from there, in radians.
pub type TangentPlane { touch: Direction, east: Direction, north: Direction }

pub fn TangentPlane.at(place: SkyPlace) -> TangentPlane {
  ra = place.ra.to_radians()
  (touch, east) = (place.direction(), vec3(-ra.sin(), ra.cos(), 0.0))
  TangentPlane { touch, east, north: touch.cross(east) }
}

// The gnomonic projection. The far half of the sky has none, or it would fall on the near half's.
pub fn TangentPlane.project(self, direction: Direction) -> Vec2<F64>? {
  depth = direction.dot(@touch)
  if depth > 0.0 { vec2(direction.dot(@east), direction.dot(@north)) / depth } else { none }
}

pub fn TangentPlane.place_of(self, spot: Vec2<F64>) -> SkyPlace {
  SkyPlace.toward(@touch + @east * spot.x + @north * spot.y)
}
