// Reads a chart as a person would, by holding its marks against the labels on its axes.
import test_tabs { BrowserTab, css }

pub fn position(tab: BrowserTab, selector: Str, attribute: Str) -> F64 {
  text = tab.attribute(css(selector), attribute) else panic("the mark has no such attribute")
  text.replace("%", "").to_float() else panic("a position is a percentage")
}

pub fn value_at(tab: BrowserTab, figure: Int, y: F64) -> Int {
  ticks = tab.texts(css("#figure-{figure} .tick")).filter_map(it => it.replace(",", "").to_float())
  (low, high) = (ticks[0], ticks[ticks.size - 1])
  (high - y / 100.0 * (high - low)).round().to_int() else panic("a position is finite")
}

// The values at the bottom and the top of a bar.
pub fn bar(tab: BrowserTab, figure: Int, selector: Str) -> (Int, Int) {
  top = position(tab, "#figure-{figure} {selector}", "y")
  height = position(tab, "#figure-{figure} {selector}", "height")
  (value_at(tab, figure, top + height), value_at(tab, figure, top))
}

pub fn segment(year: Int, batch_year: Int) -> Text {
  "[data-year='{year}'][data-batch='{batch_year}']"
}

pub fn dot(tab: BrowserTab, figure: Int, series: Str, year: Int) -> Int {
  value_at(tab, figure, position(tab, "#figure-{figure} .{series} [data-year='{year}']", "cy"))
}

pub fn key_of(tab: BrowserTab, figure: Int) -> List<Text> {
  tab.texts(css("#figure-{figure} .key li"))
}
