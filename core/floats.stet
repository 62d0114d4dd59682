// Operations on floats that are cheap in a hot loop, and in a vector.

// Vectors can only convert a float to an integer with limits like these, which no cell comes near.
pub inline fn small(x: F64) -> i32 { i32(x.to_int_clamped(-(1 << 30), 1 << 30)) }

// Each of these is one instruction. If `a` is a NaN, they return `b`.
pub inline fn lesser(a: F64, b: F64) -> F64 {
  if a < b { a } else { b }
}

pub inline fn greater(a: F64, b: F64) -> F64 {
  if a > b { a } else { b }
}
