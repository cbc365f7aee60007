import test_tabs { css, open_tab, role }

with test_tabs

test "each track has its own sky, and the choice outlasts a reload" {
  tab = open_tab("/")
  expect tab.color_at(css("#scene"), 300.0, 4.0).b > 200
  tab.click("Aurora Glacier")
  tab.reload()
  expect tab.is_visible(role(:img, "The sled on Aurora Glacier"))
  expect tab.color_at(css("#scene"), 300.0, 4.0).b < 100
}
