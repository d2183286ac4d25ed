type Arrow = left | right | up | down

const lanes: List<Text> = ["ABC", "DEFG", "HIJ", "KLMN", "OPQ", "RSTU", "VWX"]

test "the pick follows the arrows over the bed, and never wraps around" (
  home: Lane,
  arrows: List<Arrow>,
) {
  var book = Notebook.new(), lane: Int = home, index: Int = lanes[home].size - 1
  book.open(home)
  for arrow in arrows {
    match arrow {
      :left => {
        book.move_along(-1)
        if index > 0 { index -= 1 }
      }
      :right => {
        book.move_along(1)
        index += 1
      }
      :up => {
        book.move_across(-1)
        if lane > 0 { lane -= 1 }
      }
      :down => {
        book.move_across(1)
        if lane < 6 { lane += 1 }
      }
    }

    if index == lanes[lane].size { index -= 1 }
    expect book.picked is some(place) and bed.initial(place.id()) == lanes[lane][index..index + 1]
  }
}
