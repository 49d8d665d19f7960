// What's on the screen between a phone's size and a desktop's.
import test_tabs { css }
import ../playing { sit_down }

with test_tabs

test "a tablet's table lies sideways and a phone's upright, above the advice and then the lists" {
  (width, height, is_upright) = each((820, 1180, false), (700, 900, false), (560, 900, true))
  tab = sit_down()
  tab.resize(width, height)
  boxes = ["#table", ".helm", "aside"].map(part => tab.bounding_box(css(part)))
  (table, advice, lists) = (boxes[0], boxes[1], boxes[2])
  expect (table.height > table.width) == is_upright
  expect table.y + table.height <= advice.y and advice.y + advice.height <= lists.y
}
