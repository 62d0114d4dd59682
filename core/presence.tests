import ./grid { Cell }

// The blocks of a floor that's 64 blocks square, at a height in blocks.
fn floor_at(height: Int) -> List<Address> {
  List.filled_by(
    4096,
    i => Cell { x: 8 * (i % 64) - 256, y: 8 * (i / 64) - 256, z: 8 * height }.address(),
  )
}

test "it keeps every block of a floor, and rules out nearly all the water above" {
  var presence = Presence.new(8192)
  for key in floor_at(-1) { presence.add(key) }
  expect floor_at(-1).all(key => presence.may_have(key))
  expect floor_at(each(0..8)).count(key => presence.may_have(key)) < 4096 / 10
}
