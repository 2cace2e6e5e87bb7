import test_tabs { css, open_tab }

test "the room is painted" with test_tabs {
  tab = open_tab("/")
  wall = tab.color_at(css("canvas"), 3.0, 3.0)
  expect (wall.r, wall.g, wall.b) == (0xf7, 0xe6, 0xc8)
}
