// The world moves in ticks, which are all the same length.
pub const ticks_per_second = 60
pub const tick_seconds: F32 = 1 / F32(ticks_per_second)

pub fn ticks_in(milliseconds: F64) -> F64 { milliseconds / 1000.0 * ticks_per_second }
