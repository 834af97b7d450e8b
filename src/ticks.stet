// The game moves in ticks. Each is drawn, so a slow terminal slows the night and skips none of it.

pub const per_second = 20
pub const period = 1s / per_second

pub fn to_seconds(count: Int) -> F64 { F64(count) / F64(per_second) }
