import colors { ColorSupport }
import ./test_helpers/reading { as_shown }

test "colors that mean different things look different, however few the terminal has" {
  support: ColorSupport = each(:ansi16, :ansi256, :true_color)
  meanings: List<Color> = each(
    [murk, home_lane, grit_depths, foul_depths],
    [silt, grit, foul],
    [open_shell, snap, shut_shell, false_alarm, you, harm],
    [food, harm, shut_shell],
  )

  shown = meanings.map(color => as_shown(ink(color), support).color)
  for color in shown { expect shown.count(other => other == color) == 1 }
}
