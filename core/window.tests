type Near = i32 where -700 <= it <= 700

fn box_at(low: [Near; 3], side: i32) -> CellBox {
  CellBox { low: [low[0], low[1], low[2]], high: [low[0] + side, low[1] + side, low[2] + side] }
}

// Where the window puts a box's highest cube.
fn Window.highest_of(self, box: CellBox) -> u32 {
  var steps = [Step { place: [@place_of(box.high[0], box.high[1], box.high[2]); lanes] }]
  @locate(box, edit steps)
  steps[0].at[0]
}

test "it finds a block from when it's noted until it's removed" (low: [Near; 3], side: u8) {
  var window = Window.new()
  box = box_at(low, i32(side % 100))
  expect window.cover(box)
  expect window.highest_of(box) >= max_cubes

  address = Cell { x: box.high[0], y: box.high[1], z: box.high[2] }.address()
  pane = pane_of(window.place_of(box.high[0], box.high[1], box.high[2]))
  expect window.key_of(pane) == grid.block_key(address)
  window.note(pane, 5000)
  expect window.highest_of(box) == 5000 + grid.index_in_block(address)

  window.remove(grid.block_key(address))
  expect window.highest_of(box) >= max_cubes
}

test "sliding clears every block, and a box that's too large leaves it where it is" {
  var window = Window.new()
  window.note(0, 5000)
  expect not window.cover(box_at([0, 0, 0], 128))
  expect window.highest_of(box_at([0, 0, 0], 0)) == 5000
  expect window.cover(box_at([-1, 0, 0], 0))
  expect window.ends.all(end => end == 0)
}

test "a block that keeps leaving and coming back takes no more room" {
  var window = Window.new()
  for _ in 0..panes + 10 {
    window.remove(window.key_of(0))
    window.note(0, 5000)
  }

  expect window.noted.size <= panes and window.highest_of(box_at([0, 0, 0], 0)) == 5000
}

test "a block that's too far into memory for the window to point at stays unknown" {
  var window = Window.new()
  window.note(0, each(max_cubes - cubes_per_block + 1, 1 << 32, 1 << 40))
  expect window.ends.all(end => end == 0)
}
