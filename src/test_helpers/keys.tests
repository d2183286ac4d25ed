// The tests' keyboard.

// What a terminal sends for the keys that aren't characters.
pub const up = "\x1b[A"
pub const down = "\x1b[B"
pub const right = "\x1b[C"
pub const left = "\x1b[D"
pub const tab = "\t"

// How often a key repeats while it's held.
pub const repeats_a_second = 30
