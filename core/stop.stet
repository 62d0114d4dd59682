// Decides where a ray stops. core/cast.stet takes it from cube to cube, and asks `Probe.stop` at
// each step. Lengths are in cubes, and core/limits.stet defines close, solid, deep and steep.
//
// NOTES.md gives the rules in words, and each has a function here.
//
//   The sign changes.              `sign_change`
//   A cube touches a surface.      `touches`
//   The distances are flat.        `is_flat`
//   The surface is at the start.   `distance_ahead`
//   A band ends with no surface.   `stop_at_edge`, for a ray that `comes_in`, `goes_out` or
//                                  `turns_away`, and that `expects_surface`
import vectors { Vec3 }

import ./cube { Cube, Level, Packed, has_weight, is_at_most, is_well_formed, level_of }
import ./grid { Address, Cell, are_neighbors, x_stride, y_stride, z_stride }
import ./limits { Limits }
import ./ray { Walk }
import ./storage { Storage }

// A ray that's looking for a surface. The direction's length is 1.
pub data Probe { origin: Vec3<F64>, direction: Vec3<F64>, limits: Limits }

// A cube that the ray passes through.
pub data Visit { address: Address, cube: Packed }

// Returns the distance at which the ray stops, if the step from `last` to `next` settles that. The
// walk is at `next`.
pub inline fn Probe.stop(self, storage: Storage, walk: Walk, last: Visit, next: Visit) -> F64? {
  claim if walk.is_by_cubes()
      and next == visit_to(storage, walk.address)
      and last.leads_to(walk.address, storage) {
    if result is some(distance) { @meets_surface(storage, distance) }
  }

  // The quick test changes no answer.
  claim if is_well_formed(last.cube) and is_well_formed(next.cube) {
    if @surface_between(storage, last, next) is some(distance) { identical(result, some(distance)) }
  }

  // Whatever the rule, one of the cubes is solid. The relief relies on that.
  claim if is_well_formed(last.cube) and is_well_formed(next.cube) and result is not none {
    @limits.is_solid(last.cube) or @limits.is_solid(next.cube)
  }

  if not has_weight(last.cube) {
    return @stop_at_edge(storage, walk, next, try @comes_in(next))
  }

  // This quick test rules out most cubes without taking them apart.
  if is_at_most(last.cube, @limits.touching) | is_at_most(next.cube, @limits.touching) {
    if @surface_between(storage, last, next) is some(distance) { return distance }
  }

  edge = if has_weight(next.cube) { @turns_away(last, next) } else { @goes_out(last) }
  @stop_at_edge(storage, walk, next, try edge)
}

// Returns the distance to a surface from one cube's center up to the next one's.
inline fn Probe.surface_between(self, storage: Storage, last: Visit, next: Visit) -> F64? {
  claim if result is some(distance) { has_weight(last.cube) and distance >= 0.0 }

  // No ray goes from the water to behind a surface without stopping, wherever it starts.
  claim if has_weight(last.cube) and has_weight(next.cube) {
    if level_of(last.cube) >= 0 and level_of(next.cube) < 0 { result is not none }
  }

  (from, to) = (Cube.unpack(last.cube), Cube.unpack(next.cube))
  fraction = sign_change(from, to)
    else if touches(from, to, @limits.touching) or @is_flat(storage, last) {
      0.0
    } else {
      return none
    }

  @distance_ahead(last, next, fraction)
}

// Returns where the sign changes, as a fraction of the way from one center to the next.
inline fn sign_change(from: Cube, to: Cube) -> F64? {
  claim (result is not none)
    == (from.weight > 0
      and to.weight > 0
      and (from.level < 0 <= to.level or to.level < 0 <= from.level))
  claim if result is some(fraction) { 0.0 <= fraction <= 1.0 }

  (here, next) = (Int(from.level), Int(to.level))
  if from.is_observed() and to.is_observed() and (here < 0) != (next < 0) {
    F64(here) / F64(here - next)
  } else {
    none
  }
}

// A lone or a grazing beam may have observed only one side of a surface. So a cube that touches one
// stops the ray, unless the next comes as near or nearer.
inline fn touches(from: Cube, to: Cube, touching: Level) -> Bool {
  claim result
    == (from.weight > 0
      and -touching <= from.level <= touching
      and (to.weight == 0 or Int(to.level).abs() > Int(from.level).abs()))

  (here, next) = (Int(from.level).abs(), Int(to.level).abs())
  from.is_observed() and here <= touching and (not to.is_observed() or next > here)
}

// A thin plate's two bands slope opposite ways, so their average is flat and needn't change sign.
inline fn Probe.is_flat(self, storage: Storage, visit: Visit) -> Bool {
  @limits.is_close(visit.cube)
    and level_of(visit.cube) <= @limits.touching
    and @matches_neighbors(storage, visit)
}

// Whether a cube is within half a cube of each observed neighbor, and lies between two of them.
// One band alone slopes by at least 0.57 of a cube along some axis, and so does a lone beam along
// any axis that it follows for three cubes.
fn Probe.matches_neighbors(self, storage: Storage, visit: Visit) -> Bool {
  var is_between = false
  for stride in [z_stride, y_stride, x_stride] {
    var observed = 0
    for address in [visit.address - stride, visit.address + stride] {
      neighbor = storage.look_up(address)
      if not has_weight(neighbor) { continue }
      if (level_of(neighbor) - level_of(visit.cube)).abs() > @limits.touching { return false }
      observed += 1
    }

    if observed == 2 { is_between = true }
  }

  is_between
}

// Returns the distance to a surface that's a fraction of the way between two centers, unless the
// ray has left it behind.
//
// The line between the centers is off to the side of the ray, so a surface that's just ahead can
// seem to be behind the origin. That gives 0 if the ray has yet to leave the first cube, or is
// heading into the surface.
inline fn Probe.distance_ahead(self, last: Visit, next: Visit, fraction: F64) -> F64? {
  (from, to) = (last.center(), next.center())
  distance = @distance_to(from.mix(to, fraction))
  if distance >= 0.0 { return distance }

  has_left = (@origin - from).dot(to - from) > 0.5
  heads_in = level_of(last.cube) >= 0 and has_weight(next.cube) and level_of(next.cube) < 0
  if has_left and not heads_in { none } else { 0.0 }
}

// A band that's thin, or that a plate's other side has all but cancelled, may have no surface along
// a ray. The ray then stops at the band's edge, which is this cube.
data Edge { address: Address, approach: Approach }

// How a ray has come toward a surface, from an edge on. It's `near` once it has met a close cube or
// made a steep step toward zero. Until then, it's `deep` if it has met a deep cube.
type Approach = shallow | deep | near

// The ray comes out of the unknown, at a solid cube.
inline fn Probe.comes_in(self, next: Visit) -> Edge? {
  if @limits.is_solid(next.cube) {
    Edge { address: next.address, approach: :shallow }
  } else {
    none
  }
}

// It goes into the unknown, from a close cube.
inline fn Probe.goes_out(self, last: Visit) -> Edge? {
  if @limits.is_close(last.cube) { Edge { address: last.address, approach: :near } } else { none }
}

// It makes a steep step away from zero, from a solid cube.
inline fn Probe.turns_away(self, last: Visit, next: Visit) -> Edge? {
  is_abrupt = @limits.is_steep(last.cube, next.cube) and @limits.is_solid(last.cube)
  if is_abrupt { Edge { address: last.address, approach: :near } } else { none }
}

// How many cubes a ray has to get back to a band that it has left. A slanting one goes in and out
// of the steps on a band's side.
const grace = 4

// Walks on from `first`, and returns the surface that the band leads to. If the ray expects one and
// leaves the band without it, it stops at the edge. This goes as far as it takes, so that the
// answer doesn't depend on which stretch is being searched.
fn Probe.stop_at_edge(self, storage: Storage, start: Walk, first: Visit, edge: Edge) -> F64? {
  spec is_sound = start.is_by_cubes()
    and first == visit_to(storage, start.address)
    and @limits.is_solid(storage.cube_at(edge.address))

  claim if is_sound and result is some(distance) { @meets_surface(storage, distance) }

  to_edge = @distance_to(Cell.at(edge.address).center())
  if to_edge < 0.0 { return none }

  var walk = copy start, here = copy first, approach = edge.approach, away = 0
  loop {
    invariant if is_sound {
      walk.is_by_cubes() and here == visit_to(storage, walk.address)
    }

    // `away` counts the cubes since the ray met the unknown, and starts again at a solid one.
    if @limits.is_solid(here.cube) {
      (approach, away) = (approach.after(here.cube, @limits), 0)
    } else if away > 0 or not has_weight(here.cube) {
      if not approach.expects_surface(storage, edge) { return none }
      if away == grace { return to_edge }
      away += 1
    }

    walk.step()
    next = Visit { address: walk.address, cube: storage.look_up(walk.address) }
    if @surface_between(storage, here, next) is some(distance) { return distance }
    if @limits.is_steep(next.cube, here.cube) { approach = :near }
    here = next
  }
}

inline fn Approach.after(self, cube: Packed, limits: Limits) -> Approach {
  if self == :near or limits.is_close(cube) {
    :near
  } else if limits.is_deep(cube) {
    :deep
  } else {
    self
  }
}

// Whether a ray that's leaving a band should have met a surface in it.
inline fn Approach.expects_surface(self, storage: Storage, edge: Edge) -> Bool {
  match self {
    :near => true
    // It has only passed behind one.
    :deep => false
    // A broad band that's nowhere deep has been cancelled.
    :shallow => is_hemmed_in(storage, edge.address)
  }
}

// Whether five of a cube's six neighbors are observed.
fn is_hemmed_in(storage: Storage, address: Address) -> Bool {
  strides = [x_stride, y_stride, z_stride, -x_stride, -y_stride, -z_stride]
  strides.count(stride => has_weight(storage.look_up(address + stride))) >= 5
}

// Measures along the ray, to a point that may be off to its side.
inline fn Probe.distance_to(self, point: Vec3<F64>) -> F64 { (point - @origin).dot(@direction) }

inline fn Visit.center(self) -> Vec3<F64> { Cell.at(@address).center() }

// Whether the distance is that of a surface between an observed cube and a neighbor, or of the
// center of a solid cube, going by what the storage holds.
pub spec fn Probe.meets_surface(self, storage: Storage, distance: F64) -> Bool {
  (any from: Address {
    any to: Address {
      has_weight(storage.cube_at(from))
        and are_neighbors(from, to)
        and identical(
          @surface_between(storage, visit_to(storage, from), visit_to(storage, to)),
          some(distance),
        )
    }
  })
    or any edge: Address {
      @limits.is_solid(storage.cube_at(edge))
        and identical(@distance_to(Cell.at(edge).center()), distance)
    }
}

spec fn visit_to(storage: Storage, address: Address) -> Visit {
  Visit { address, cube: storage.cube_at(address) }
}

// A walk only carries an observed cube as far as its neighbor, and never across a gap.
pub spec fn Visit.leads_to(self, next: Address, storage: Storage) -> Bool {
  @cube == 0 or (@cube == storage.cube_at(@address) and are_neighbors(@address, next))
}
