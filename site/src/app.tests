import test_tabs { css, open_blank_tab, wait }

with test_tabs

test "the picture hangs in a gilt frame on a dark wall" {
  set_time_limit(2m)
  tab = open_blank_tab()
  tab.add_gpu()
  tab.resize(412, 324)
  tab.visit("/")
  wait(50ms)
  sail = tab.color_at(css("canvas"), 110.0, 180.0)
  expect sail.r > 100 and sail.r / 2 > sail.g
  sky = tab.color_at(css("canvas"), 200.0, 45.0)
  expect sky.b > sky.g > sky.r
  gilt = tab.color_at(css("canvas"), 200.0, 20.0)
  expect gilt.r > gilt.g > gilt.b
  expect tab.color_at(css("canvas"), 408.0, 200.0).g < 60
}
