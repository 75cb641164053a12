import test_tabs { css, open_tab }
import ./reading { key_of }

with test_tabs

test "pointing at a year in one chart gives its figures under all three" {
  tab = open_tab("/")
  box = tab.bounding_box("Year in the stock chart")

  // The stock chart has eleven columns, of which 2031 is the sixth.
  tab.point_at("Year in the stock chart", box.width * 5.9 / 11.0, 10.0)
  expect tab.texts(css(".key strong")) == ["2031", "2031", "2031"]
  expect key_of(tab, 1) == ["In service 166,478"]
  expect key_of(tab, 2) == ["Needed 6,971", "Sold –", "Sales trend 3,097"]
  expect key_of(tab, 3) == ["Refurbished 1,620", "Issued 6,971", "Closing stock 28,799", "Unmet 0"]
}

test "the arrow keys move the year, and there's no stock to report before the order" {
  tab = open_tab("/")
  expect tab.count(css(".cursor")) == 3
  tab.press_in("Year in the demand chart", "left")
  expect key_of(tab, 2) == ["Needed 2,160", "Sold 2,127", "Sales trend –"]
  expect key_of(tab, 3) == ["Refurbished –", "Issued –", "Closing stock –", "Unmet –"]
  expect tab.count(css(".cursor")) == 2
}

test "the year stops at each chart's ends" {
  tab = open_tab("/")
  tab.press_in("Year in the stock chart", "left")
  expect tab.texts(css("#figure-1 .key strong")) == ["2027"]
  tab.press_in("Year in the fleet chart", "end")
  tab.press("right")
  expect key_of(tab, 1) == ["In service 89,195"]
  tab.press("home")
  tab.press("left")
  expect key_of(tab, 1) == ["In service 2,400"]
}

test "a swatch goes pale just when its bars do" {
  tab = open_tab("/")
  pale = css(".key li:has(.swatch.faded)")
  expect tab.count(pale) == 0
  tab.click("41,200 installed in 2019")
  expect tab.texts(pale) == ["In service 220,174", "Needed 2,657"]
  tab.click("41,200 installed in 2019")
  expect tab.count(pale) == 0
}
