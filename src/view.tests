// What holds of every page. play_tests/ has a file for each subject that's played by its keys.
import ./palette
import ./test_helpers/keys { down, up }
import ./test_helpers/sitting { Sitting }

// `hides_the_water` stops at the page, so this checks that nothing is added on the way out.
test "all through a tide, paused or not, the terminal shows the page and none of the water's colors" {
  water_colors = [palette.foul, palette.foul_depths, palette.grit, palette.grit_depths]
  var sitting = Sitting.feeding()
  sitting.press(each(up, down))
  while sitting.state.screen is :feeding {
    for _ in ["pause", "resume"] {
      sitting.session.send_keys("p")
      rows = sitting.frame().runs()
      expect rows == page_for(sitting.state).frame.runs()
      for row in rows {
        expect not row.any(
          run => water_colors.has(run.style.color) or water_colors.has(run.style.background)
        )
      }
    }

    sitting.wait(1)
  }

  expect sitting.state.game.tide.now.tick == 250
}

test "every screen can be drawn, whatever is pressed and when" (
  seed: u64,
  steps: List<(Button, u8)>,
) {
  var state = App.new(seed)
  for (button, ticks) in steps {
    state.press(button)
    for _ in 0..ticks { state.tick() }
    expect page_for(state).frame.text().contains("q quit")
  }
}
