import random
import vectors { vec3 }

// With so few places, many blocks are equally far away.
type Near = Int where -2 <= it <= 2
type Step = add([Near; 3]) | move_robot([Near; 3]) | take_beyond(u8)

fn key_at(x: Int, y: Int, z: Int) -> Address { Cell { x: 8 * x, y: 8 * y, z: 8 * z }.address() }

fn plain_distance(robot: Vec3<F64>, key: Address) -> F64 {
  corner = Cell.at(key)
  center = vec3(F64(corner.x + 4), F64(corner.y + 4), F64(corner.z + 4))
  ((center - robot).length() * 256.0).ceil()
}

// Takes a block from the ranking, and checks it against a search of them all.
fn take_and_check(edit ranking: Ranking, edit keys: List<Address>, robot: Vec3<F64>, limit: Int) {
  farthest = keys.map(key => plain_distance(robot, key)).max() else -1.0
  if ranking.take_farthest_beyond(limit) is some(key) {
    expect plain_distance(robot, key) == farthest and farthest > F64(limit)
    _ = keys.swap_remove(keys.find(key) else panic("the block was never added"))
  } else {
    expect farthest <= F64(limit)
  }
}

test "it agrees with measuring every block" (steps: List<Step>) {
  var ranking = Ranking.new(0), keys = List<Address>(), robot = vec3(0.0, 0.0, 0.0)
  for step in steps {
    match step {
      :add(at) => {
        ranking.add(key_at(at[0], at[1], at[2]))
        keys.push(key_at(at[0], at[1], at[2]))
      }
      :move_robot(to) => {
        robot = vec3(F64(to[0]), F64(to[1]), F64(to[2])) * 4.0
        ranking.move_robot(Spot.near(robot))
      }
      :take_beyond(cubes) => take_and_check(edit ranking, edit keys, robot, Int(cubes % 40) * 256)
    }
  }
}

test "it stays right while the robot creeps along in tiny steps" {
  var ranking = Ranking.new(0), keys = List<Address>(), robot = vec3(0.0, 0.0, 0.0)
  var rng = random.new(7)
  for _ in 0..3000 {
    robot += vec3(F64(rng.between(-1, 3)), F64(rng.between(-2, 2)), F64(rng.between(-2, 2))) / 256.0
    ranking.move_robot(Spot.near(robot))
    key = key_at(rng.between(-3, 3), rng.between(-3, 3), rng.between(-3, 3))
    ranking.add(key)
    keys.push(key)
    if keys.size > 40 { take_and_check(edit ranking, edit keys, robot, 0) }
  }
}

test "a block is within its own distance, and no less" (at: [Near; 3], robot: Spot) {
  var ranking = Ranking.new(0)
  ranking.move_robot(robot)
  key = key_at(at[0], at[1], at[2])
  apart = ranking.distance_to(key)
  expect ranking.is_within(key, apart) and ranking.is_within(key, limit_for(F64.infinity()))
  expect apart == 0 or not ranking.is_within(key, apart - 1)
}
