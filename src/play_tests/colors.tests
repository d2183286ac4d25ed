// Playing on a terminal that has few colors, or none.
import colors { ColorSupport }
import extra/tui
import ../app { App, Button }
import ../game { Ending }
import ../test_helpers/playing { foresees_foul_water, play_on }
import ../test_helpers/reading { as_shown }
import ../view { page_for }

fn words_on(state: App) -> List<Text> {
  page_for(state).frame.text().lower_ascii().words().map(word => "{word}")
}

fn with_notebook(take state: App) -> App {
  state.press(:notebook)
  state
}

const a_guess: List<Button> = [:notebook, :guess(:jumpy), :notebook]

test "no character of a whole game fades into its background, however few colors the terminal has" {
  var state = App.new(1), styles = Set<tui.Style>()
  loop {
    for row in page_for(state).frame.runs() + page_for(with_notebook(state)).frame.runs() {
      for run in row {
        if not run.text.is_blank() { styles.add(run.style) }
      }
    }

    if state.screen is :game_over(_) { break }
    if state.screen is :waiting {
      for button in a_guess { state.press(button) }
    }

    if state.tick_period() is none { state.press(:enter) } else { state.tick() }
  }

  for support in [ColorSupport.ansi16, :ansi256, :true_color] {
    for style in styles {
      shown = as_shown(style, support)
      expect shown.color != shown.background
    }
  }
}

// A terminal with no colors shows the same words, so they mustn't rely on one.
test "no screen of a game that's won, starved or poisoned names a color or a shade" {
  ending = each(Ending.all)
  var state = App.new(1), words = Set<Text>()
  loop {
    words.extend(words_on(state))
    if state.screen is :game_over(reached) {
      expect reached == ending
      break
    }

    if state.screen is :feeding {
      state.press(:pause)
      words.extend(words_on(state))
      state.press(:pause)
    } else {
      words.extend(words_on(with_notebook(state)))
    }

    play_on(edit state, so_far => match ending {
      :survived => foresees_foul_water(so_far)
      :starved => true
      :poisoned => false
    })
  }

  shades = "color colour shade tint highlight light dark bright dim pale bold faint"
  colors = "black white gray grey red orange yellow green cyan blue purple magenta pink brown"
  for stem in "{shades} {colors}".words() {
    expect words.keys().filter(word => word.starts_with(stem)) == []
  }
}
