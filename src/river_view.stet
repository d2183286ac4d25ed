// Draws the river and its clams. A cell of water is two characters wide and two high.
import random
import extra/tui { Color, Frame, Style }
import ./bed
import ./clam { ClamId }
import ./notebook { Guesses }
import ./palette
import ./player { Shell }
import ./river { River, Spot }
import ./scene { Scene }
import ./sighting { Look, Sighting }
import ./signs

pub const width = 2 * river.length

// There's a row for each bank.
pub const height = 2 * river.lanes + 2

// A clam is seen from the side, with its lip upstream and its hinge above its label.
type Lid { lip: Str, hinge: Str }

const wide_open = Lid { lip: "▀▀█", hinge: "▄" }

const snap_lines = `\ | /`

table lid_of(shell: Shell) -> Lid? {
  :open       => wide_open
  :closing(4) => Lid { lip: "▇▆▅", hinge: "▃" }
  :closing(3) => Lid { lip: "▅▄▃", hinge: "▂" }
  :closing(2) => Lid { lip: "▃▂▂", hinge: "▁" }
  :closing(_) => Lid { lip: "▁▁▁", hinge: " " }
  :shut       => none
}

table color_of(look: Look) -> Color {
  :open     => palette.open_shell
  :snapping => palette.snap
  :shut     => palette.shut_shell
}

// `water` is what the picture shows, which during a tide is a clean river.
type Picture { frame: Frame, sighting: Sighting, water: River }

// Draws the river as the player sees it. Clams in `known_jumpy` are marked, and the player's
// guesses come after the marks.
pub fn murky(
  sighting: Sighting,
  known_jumpy: [ClamId],
  guesses: Guesses,
  is_hurting: Bool,
) -> Frame {
  var picture = Picture.new(sighting, River.new(), is_hurting)
  for neighbor in sighting.neighbors {
    (x, y) = (x_of(neighbor.spot) + 3, y_of(neighbor.spot) + 1)
    badge = signs.badge_of(neighbor.id, known_jumpy, guesses)
    picture.put(x, y, badge.mark, palette.false_alarm)
    picture.put(x + badge.mark.size, y, badge.guess, palette.you)
  }

  picture.frame
}

// Draws the river as it really was. A clam that a false alarm has shut is tagged with its starter.
pub fn revealed(scene: Scene, is_hurting: Bool) -> Frame {
  var picture = Picture.new(Sighting.new(scene), scene.river, is_hurting)
  for one in scene.clams {
    alarm = one.false_alarm() else continue
    starter = bed.name(alarm.starter)
    tag = if one.id == alarm.starter { "{starter.upper_ascii()}!" } else { "←{starter}" }
    picture.draw_clam(one.spot, bed.initial(one.id), none, palette.false_alarm)
    picture.put_above(one.spot, tag.pad_end(snap_lines.size), palette.false_alarm)
  }

  picture.frame
}

// Draws the banks of a river whose top left corner is there.
pub fn draw_banks(edit frame: Frame, left: Int, top: Int) {
  frame.put(left, top, "▄".repeat(width), palette.ink(palette.bank))
  frame.put(left, top + height - 1, "▀".repeat(width), palette.ink(palette.bank))
}

fn x_of(spot: Spot) -> Int { 2 * spot.column }

fn y_of(spot: Spot) -> Int { 1 + 2 * spot.lane }

fn spot_at(x: Int, y: Int) -> Spot { Spot { column: x / 2, lane: (y - 1) / 2 } }

fn Picture.new(sighting: Sighting, water: River, is_hurting: Bool) -> Picture {
  var picture = Picture { frame: Frame.new((width, height)), sighting, water }
  draw_banks(edit picture.frame, 0, 0)
  picture.draw_water()
  for neighbor in sighting.neighbors {
    lid: Lid? = if neighbor.look is :open { wide_open } else { none }
    picture.draw_clam(neighbor.spot, bed.initial(neighbor.id), lid, color_of(neighbor.look))
    if neighbor.look is :snapping { picture.put_above(neighbor.spot, snap_lines, palette.snap) }
  }

  color = if is_hurting { palette.harm } else { palette.you }
  picture.draw_clam(sighting.home, "YOU", lid_of(sighting.shell), color)
  picture
}

fn Picture.draw_water(edit self) {
  for y in 1..height - 1 {
    for x in 0..width {
      water = @water.at(spot_at(x, y))
      if water is :clean {
        @put(x, y, fleck(x - 2 * @sighting.tick, y), palette.silt)
      } else {
        sign = signs.of_water(water)
        @put(x, y, sign.text, sign.color)
      }
    }
  }
}

// Flecks drift with the current, to show its speed. They have nothing to do with the water's state.
fn fleck(distance: Int, y: Int) -> Str {
  var rng = random.stream(distance, y)
  match rng.below(36) {
    0 => "~"
    1 => "·"
    else => " "
  }
}

fn Picture.draw_clam(edit self, spot: Spot, label: Str, lid: Lid?, color: Color) {
  left = x_of(spot) + 1
  y = y_of(spot) + 1
  if lid is some(raised) {
    @put(left - 3, y - 1, "{raised.lip}{raised.hinge.repeat(label.size)}", color)
  }

  lower_lip = if lid is none { "▄▆█" } else { "▂▂▃" }
  @put(left - 3, y, "{lower_lip}{label}▆", color)
  @frame.put(left, y, label, Style { ..palette.bold(color), reverse: true })
}

fn Picture.put_above(edit self, spot: Spot, text: Str, color: Color) {
  @put(x_of(spot) - text.char_count() / 2, y_of(spot), text, color)
}

// Keeps the water's color behind each character.
fn Picture.put(edit self, left: Int, y: Int, text: Str, color: Color) {
  for offset, char in text.char_list() {
    x = left + offset
    @frame.put(x, y, "{char}", Style { color, background: @background(spot_at(x, y)) })
  }
}

fn Picture.background(self, spot: Spot) -> Color {
  match @water.at(spot) {
    :clean => if spot.lane == @sighting.home.lane { palette.home_lane } else { palette.murk }
    :gritty => palette.grit_depths
    :foul => palette.foul_depths
  }
}
