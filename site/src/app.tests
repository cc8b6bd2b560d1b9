import test_tabs { css, open_tab }

test "the hole is drawn where the course has it" with test_tabs {
  hole = designer.design(1, :cipher).plan.hole
  expect open_tab("/").color_at(css("#sheet"), F64(hole.x / 10), F64(hole.y / 10)).r < 40
}
