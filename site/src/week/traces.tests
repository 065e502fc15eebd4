import test_tabs { BoundingBox, css, open_tab }

with test_tabs

fn spans(box: BoundingBox, x: F64) -> Bool { box.x < x < box.x + box.width }

test "each line runs from the night that cooks to the night that eats" {
  tab = open_tab("/")
  tab.resize(1400, 900)
  tab.click("Ana is home on Saturday")
  expect tab.texts(css(".trace")) == ["🍗 2 portions", "🍲 1 portion"]
  expect tab.texts(css(".uneaten")) == ["2 wasted", "", "1 wasted", "", "5 frozen", "", ""]

  (nights, lines) = (tab.bounding_boxes(css(".night")), tab.bounding_boxes(css(".trace")))
  for at, (from, to) in [(0, 2), (2, 5)] {
    expect spans(nights[from], lines[at].x) and spans(nights[to], lines[at].x + lines[at].width)
  }
}
