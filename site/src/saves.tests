import test_tabs { open_tab }
import ./playing { piece, place_of }

with test_tabs

test "a move or an undo in a tab that was left open doesn't erase the work done in another" {
  left_open = open_tab("/")
  left_open.press_in(piece("Molasses"), "left")
  other = open_tab("/")
  other.press_in(piece("Pickles"), "left")
  left_open.press(each("left", "ctrl+z"))
  other.reload()
  expect place_of(other, "Pickles") == "translate(150 410) rotate(0)"
}
