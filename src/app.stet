// Which screen the player is on, and what they can do there. Nothing here knows about the terminal.
import ./game { Game }

pub type Screen = waiting | feeding

pub type App { pub readonly game: Game, pub readonly screen: Screen }

// What each of these means depends on the screen.
pub type Button = space | enter | up | down | pause

pub const tick_time = 200ms

pub fn App.new(seed: u64) -> App { App { game: Game.new(seed), screen: :waiting } }

pub fn App.press(edit self, button: Button) {
  match @screen {
    :waiting => if button is :enter | :space | :pause { @screen = :feeding }
    :feeding => @press_while_feeding(button)
  }
}

fn App.press_while_feeding(edit self, button: Button) {
  match button {
    :space => @game.make(if @game.tide.now.player.shell is :shut { :open } else { :close })
    :down => @game.make(:close)
    :up => @game.make(:open)
    :pause => @screen = :waiting
    :enter => {}
  }
}

// Whether `tick` has anything to do.
pub fn App.is_running(self) -> Bool { @screen is :feeding and @game.tide.outcome() is none }

pub fn App.tick(edit self) {
  if @is_running() { @game.step() }
}
