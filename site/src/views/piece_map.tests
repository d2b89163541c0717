import test_tabs { css }
import ../operator { open_paused }

with test_tabs

test "the picture is painted, and each tile covers its own part of it" {
  set_time_limit(120s)
  tab = open_paused()
  photo = tab.bounding_box(css(".downlink canvas"))
  sea = tab.color_at(css(".downlink canvas"), 140.0, 60.0)
  expect sea.b > 100 and sea.r < 40
  tile = tab.bounding_box(css(".downlink .missing", text: "14"))
  expect tile.x.is_near(photo.x + photo.width * 4.0 / 9.0, 1.0)
  expect tile.y.is_near(photo.y + photo.height / 6.0, 1.0)
}
