// The game's colors. It paints its own background, so it looks the same on a light terminal.
// A terminal with 16 or 256 colors rounds each of them, and they're chosen to stay apart there too.
import extra/tui { Color, Style }

pub const night = Color.rgb(14, 18, 20)
pub const murk = Color.rgb(22, 40, 44)
pub const home_lane = Color.rgb(30, 56, 84)
pub const silt = Color.rgb(72, 112, 110)
pub const bank = Color.rgb(84, 68, 44)
pub const foul = Color.rgb(130, 215, 60)
pub const foul_depths = Color.rgb(50, 90, 20)
pub const grit = Color.rgb(220, 190, 135)
pub const grit_depths = Color.rgb(84, 72, 54)
pub const open_shell = Color.rgb(218, 212, 200)
pub const shut_shell = Color.rgb(138, 148, 154)
pub const snap = Color.rgb(255, 208, 64)
pub const false_alarm = Color.rgb(244, 128, 216)
pub const you = Color.rgb(110, 226, 240)
pub const harm = Color.rgb(255, 96, 84)
pub const food = Color.rgb(120, 216, 140)

pub fn ink(color: Color) -> Style { Style { color, background: night } }

pub fn bold(color: Color) -> Style { Style { color, background: night, bold: true } }

pub const plain = ink(open_shell)
pub const faint = ink(shut_shell)
