import test_tabs { css, open_tab }
import ./reading { drawn_length }

with test_tabs

test "the page opens on the example's first report, and any other can be chosen" {
  tab = open_tab("/")
  expect tab.count(css(".queue li")) == 12 and tab.count(css(".chord")) == 9

  // The star was gone for 10.19 s, at 12.4 km/s.
  expect drawn_length(tab, ".current .chord").is_near(126.356, 0.001)
  tab.click("Review Wen Zhao")
  expect tab.texts(css(".current text")) == ["Wen Zhao · miss"]
  expect tab.count(css(".current .chord")) == 0
}

test "both stages fit a phone, and the queue follows the report under review" {
  tab = open_tab("/")
  tab.resize(360, 740)
  tab.press("k")
  expect 0.0 <= tab.bounding_box("Review Grace Adeyemi").x <= 180.0
  expect not tab.overflows_horizontally(css("html"))
  tab.click("Outcome")
  expect not tab.overflows_horizontally(css("html"))
}
