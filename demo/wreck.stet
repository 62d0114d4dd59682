// A made-up wreck on a flat seabed, and a sonar that measures it. The seabed is at z = 0.
import random { Rng }
import vectors { vec3 }

import seabed_map { Point, Reading }

// The wreck is made of ellipsoids.
data Part { center: Point, radii: Point }

const parts = [
  Part { center: vec3(0.0, 0.0, 0.0), radii: vec3(14.0, 3.0, 2.4) },   // the hull
  Part { center: vec3(-2.0, 0.0, 2.2), radii: vec3(3.0, 1.2, 1.9) },   // the tower
  Part { center: vec3(-12.5, 0.0, 0.8), radii: vec3(1.0, 4.0, 0.6) },  // the stern planes
  Part { center: vec3(8.0, 4.2, 0.3), radii: vec3(1.6, 0.9, 1.0) },    // a boiler that fell out
]

// Returns the exact distance to the scene, along a downward direction whose length is 1.
pub fn true_range(position: Point, direction: Point) -> F64 {
  var nearest = position.z / -direction.z
  for part in parts {
    (from, along) = ((position - part.center) / part.radii, direction / part.radii)
    (a, b) = (along.dot(along), from.dot(along))
    discriminant = b * b - a * (from.dot(from) - 1.0)
    if discriminant > 0.0 and b < 0.0 { nearest = min(nearest, (-b - discriminant.sqrt()) / a) }
  }

  nearest
}

// Returns the signed distance from a point to the scene. It's accurate close to a surface.
pub fn clearance(point: Point) -> F64 {
  var nearest = point.z
  for part in parts {
    scaled = (point - part.center) / part.radii
    nearest =
      min(nearest, (scaled.length() - 1.0) * scaled.length() / (scaled / part.radii).length())
  }

  nearest
}

// One ping of a multibeam sonar: a fan of beams across the x axis, 90 degrees wide, with 1 cm of
// noise.
pub fn ping(position: Point, beams: Size, edit rng: Rng) -> List<Reading> {
  List.filled_by(beams, i => {
    angle = (90.0 * (F64(i) + 0.5) / F64(beams) - 45.0).to_radians()
    direction = vec3(0.0, angle.sin(), -angle.cos())
    Reading { direction, range: true_range(position, direction) + 0.01 * rng.normal() }
  })
}

// One ping of a wider sonar, over the seabed alone: 256 beams across the x axis, from 60 degrees on
// one side to 60 on the other, with no noise.
pub fn bare_ping(altitude: F64) -> List<Reading> {
  List.filled_by(256, i => {
    angle = (120.0 * F64(i) / 255.0 - 60.0).to_radians()
    Reading { direction: vec3(0.0, angle.sin(), -angle.cos()), range: altitude / angle.cos() }
  })
}
