// Times one kind of call, and keeps a digest of its answers that doesn't depend on their order.
import seabed_map { BeamWidths, Point, Reading, SeabedMap }

pub type Job {
  name: Text,
  count: Int = 0,
  pub readonly spent: Duration = 0s,
  found: Int = 0,
  digest: u64 = 0,
}

pub fn Job.new(name: Str) -> Job { Job { name } }

pub fn Job.fuse(edit self, edit map: SeabedMap, position: Point, readings: [Reading]) {
  start = Clock.monotonic()
  map.fuse(position, readings)
  @finish(start, readings.size)
}

pub fn Job.fuse_swath(
  edit self,
  edit map: SeabedMap,
  position: Point,
  readings: [Reading],
  widths: BeamWidths,
) {
  start = Clock.monotonic()
  map.fuse_swath(position, readings, widths)
  @finish(start, 1)
}

pub fn Job.forget(edit self, edit map: SeabedMap, point: Point, radius: F64) {
  start = Clock.monotonic()
  @found += map.forget(point, radius)
  @finish(start, 1)
}

pub fn Job.cast_rays(edit self, map: SeabedMap, position: Point, directions: [Point]) {
  start = Clock.monotonic()
  for direction in directions {
    if map.cast_ray(position, direction, max_range: 30.0) is :surface(distance) {
      @found += 1
      @digest = @digest +% distance.bits()
    }
  }

  @finish(start, directions.size)
}

pub fn Job.sample(edit self, map: SeabedMap, points: [Point]) {
  start = Clock.monotonic()
  for point in points {
    if map.sample(point) is some(sample) {
      @found += 1
      @digest = @digest +% sample.distance.bits() +% u64(sample.weight)
    }
  }

  @finish(start, points.size)
}

pub fn Job.move(edit self, edit map: SeabedMap, position: Point, beyond: F64, within: F64) {
  start = Clock.monotonic()
  map.move_out_beyond(position, beyond)
  map.bring_back_within(position, within)
  @finish(start, 1)
}

pub fn Job.visit_all(edit self, map: SeabedMap) {
  start = Clock.monotonic()
  var count = 0, digest: u64 = 0
  map.each_sample((center, sample) => {
    count += 1
    digest =
      digest +% (center.x + center.y + center.z + sample.distance).bits() +% u64(sample.weight)
  })

  (@found, @digest) = (count, digest)
  @finish(start, count)
}

fn Job.finish(edit self, start: MonotonicTime, count: Int) {
  @spent += Clock.monotonic() - start
  @count += count
}

pub fn report(jobs: [Job]) {
  var total = 0s
  for job in jobs {
    each_ns = job.spent.float_seconds() * 1e9 / F64(job.count)
    Log.line("{job.name}: {job.count} in {job.spent.ms()} ms, {each_ns.to_fixed(1)} ns each")
    if job.found > 0 {
      Console.print("{job.name}: {job.found} found, digest {job.digest.hex(16)}")
    }

    total += job.spent
  }

  Log.line("{total.ms()} ms in all")
}
