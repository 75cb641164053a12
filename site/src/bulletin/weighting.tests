import test_tabs { css, open_tab }
import ../helpers { enter, enter_order, open_under_a_year, rows_of, suggested }

with test_tabs

const sooner = "Weight of “Wear sets in sooner”"
const later = "Weight of “Wear sets in later”"

test "each future has its weight, its demand in 2026 beside the sales, and the order's cost" {
  tab = open_tab("/")
  expect rows_of(tab, "#futures") == [
    "Current assumptions |  | 2,160 | 2,127 | £2,627,629",
    "Wear sets in sooner |  | 4,045 | 2,127 | £8,412,372",
    "Wear sets in later |  | 1,560 | 2,127 | £2,728,368",
    "More worn boards fail |  | 2,348 | 2,127 | £5,257,990",
    "Fewer worn boards fail |  | 1,973 | 2,127 | £2,669,402",
    "Boilers are kept longer |  | 2,332 | 2,127 | £5,847,722",
    "Boilers are retired sooner |  | 1,916 | 2,127 | £2,679,329",
    "Fewer returns can be refurbished |  | 2,160 | 2,127 | £4,472,227",
    "More returns can be refurbished |  | 2,160 | 2,127 | £2,810,487",
  ]
  expect all_futures.map(it => tab.value(wording.weight_label(it))).join(" ") == "4 2 2 2 2 2 2 2 2"
}

test "the costs are of her order, and not of the suggested one" {
  tab = open_tab("/")
  enter_order(tab, "47608")

  // The extra board costs £40 to buy, and £2 in each of ten years to keep.
  expect rows_of(tab, "#futures")[0].ends_with("| £2,627,689")
}

test "a variant with no weight is still listed, but doesn't count" {
  set_time_limit(3m)
  tab = open_tab("/")
  for field in [sooner, later] { enter(tab, field, "0") }
  expect tab.is_focused(later) and rows_of(tab, "#futures")[1].ends_with("| £8,412,372")
  orders = rows_of(tab, "#orders")
  expect orders[0] == "Suggested order | 47,607 | £3,624,052 | 63% | 3,961 | 3,810"
  expect orders[2] == "Best value order | 57,289 | £3,272,527 | 88% | 249 | 10,094"

  for future in all_futures[3..] { enter(tab, wording.weight_label(future), "0") }
  expect rows_of(tab, "#orders")[2] == "Best value order | 47,607 | £2,627,629 | 100% | 0 | 0"
}

test "a hidden variant doesn't count, and keeps its weight" {
  tab = open_tab("/")
  enter(tab, later, "7")
  tab.type("Wear sets in after", "16")
  expect not tab.is_visible(later) and rows_of(tab, "#futures")[2].starts_with("More worn boards")
  expect rows_of(tab, "#orders")[2] == "Best value order | 11,662 | £721,063 | 89% | 317 | 1,959"
  expect tab.has_text(css("#main-points"), "Its chance of lasting is 89%.")
  tab.type("Wear sets in after", "9")
  expect tab.is_visible(later) and tab.value(later) == "7"
}

test "at “Under a year”, a variant that's hidden at 100% comes back at 90% with its weight" {
  set_time_limit(3m)
  (more, refurbished) =
    ("Weight of “More returns can be refurbished”", "Returns that can be refurbished")
  tab = open_under_a_year()
  enter(tab, more, "9")
  tab.type(refurbished, "100")
  expect rows_of(tab, "#variants").size == 7 and rows_of(tab, "#futures").size == 8
  expect suggested(tab) == "18,983 boards"
  expect rows_of(tab, "#orders")[2].starts_with("Best value order | 27,841 | £2,131,582 |")

  tab.type(refurbished, "90")
  expect rows_of(tab, "#variants")[7]
    .starts_with("More returns can be refurbished (100%) | 18,983 |")
  expect tab.value(more) == "9" and suggested(tab) == "23,414 boards"
  expect rows_of(tab, "#orders")[2].starts_with("Best value order | 32,268 | £2,378,350 | 93% |")
}

test "a weight that isn't allowed changes nothing, and the page says what is" {
  set_time_limit(3m)
  tab = open_tab("/")
  (field, text, least) =
    each((sooner, "11", 0), (sooner, "1.5", 0), ("Weight of “Current assumptions”", "0", 1))
  before = tab.value(field)
  enter(tab, field, text)
  expect tab.has_text(
    css(".toast"),
    "{field} must be a whole number from {least} to 10, and not “{text}”.",
  )
  expect tab.value(field) == before and tab.is_disabled("Reset")
}

test "the order's cost allows for a turnaround of under a year" {
  expect rows_of(open_under_a_year(), "#futures")[0].ends_with("| £2,570,425")
}
