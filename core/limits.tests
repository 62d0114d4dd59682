test "the limits are half a cube, 1.4 cubes, 3 and 1.75, to the level, for every band" {
  for band in 1..=256 {
    half = full_level.ceil_div(2 * band)
    limits = Limits(band)
    expect limits.touching == half and limits.close == min(7 * full_level / (5 * band), full_level)
    expect limits.deep == 6 * half and limits.steep == 7 * half / 2
  }
}
