// What's on the screen between a phone's size and a desktop's.
import test_tabs { css }
import ../playing { sit_down }

with test_tabs

test "a tablet's table lies sideways and a phone's upright, above the advice and then the lists" {
  (width, height, is_upright) = each((820, 1180, false), (700, 900, false), (560, 900, true))
  tab = sit_down()
  tab.resize(width, height)
  boxes = ["#table", ".helm", "aside"].map(part => tab.bounding_box(css(part)))
  (table, advice, lists) = (boxes[0], boxes[1], boxes[2])
  expect (table.height > table.width) == is_upright
  expect table.y + table.height <= advice.y and advice.y + advice.height <= lists.y
}

test "each other layout begins one pixel beyond a tablet's sizes" {
  tab = sit_down()
  seen = [(577, 545), (896, 545), (576, 545), (897, 545), (896, 544)].map(((width, height)) => {
    tab.resize(width, height)
    boxes = ["#table", ".helm", "aside"].map(part => tab.bounding_box(css(part)))
    (table, helm, lists) = (boxes[0], boxes[1], boxes[2])
    if helm.x >= table.x + table.width { return "sideways phone" }
    if lists.x >= table.x + table.width { return "desktop" }
    if table.height > table.width { "upright phone" } else { "tablet" }
  })

  expect seen == ["tablet", "tablet", "upright phone", "desktop", "sideways phone"]
}
