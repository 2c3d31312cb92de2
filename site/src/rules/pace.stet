// The kitchen moves in steps, and every time in it is a count of those.

pub const steps_per_second = 60
