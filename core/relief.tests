type Near = i32 where -3000 <= it <= 3000
type Room = Int where 1 <= it <= 300
data Patch { corner: [Near; 3], sides: [u8; 3] }

fn Patch.box(self) -> CellBox {
  (low, sides) = (@corner, @sides)
  CellBox {
    low: [low[0], low[1], low[2]],
    high: [low[0] + i32(sides[0]), low[1] + i32(sides[1]), low[2] + i32(sides[2])],
  }
}

test "a rectangle that touches a box takes in its heights, however the grid wraps" (
  room: Room,
  patches: List<Patch>,
  reaches: [u8; 4],
) {
  var relief = Relief.new(room)
  for patch in patches { relief.add(patch.box()) }
  for patch in patches {
    box = patch.box()
    for (x, y) in [(box.low[0], box.high[1]), (box.high[0], box.low[1])] {
      (low_x, low_y) = (x - i32(reaches[0]), y - i32(reaches[1]))
      heights = relief.over(low_x, low_y, x + i32(reaches[2]), y + i32(reaches[3]))
      expect heights.low <= box.low[2] and box.high[2] <= heights.high
    }
  }
}

test "a mast only raises the ground that's near it" {
  var relief = Relief.new(16_384)
  relief.add(CellBox { low: [-900, -900, -4], high: [900, 900, 1] })
  relief.add(CellBox { low: [0, 0, 0], high: [3, 3, 80] })
  expect relief.over(-5, -5, 5, 5) == Heights { low: -4, high: 80 }
  expect relief.over(32, 0, 60, 10) == Heights { low: -4, high: 1 }
  expect relief.over(-800, 300, -600, 400) == Heights { low: -4, high: 1 }
  expect relief.over(1000, 0, 1010, 10) == no_heights
}
