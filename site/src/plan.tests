import json
import test_tabs { BrowserTab, css, open_tab }
import ./charts/reading { dot }
import ./helpers { cell, enter, enter_order, paste_at_cursor, paste_onto, suggested }
import ./samples { open_sample }

with test_tabs

const wear = "Wear sets in after"

test "both scenarios outlast a reload" {
  tab = open_tab("/")
  tab.click("Pin this scenario")
  tab.type(wear, "7")
  tab.type("Size of the order", "51000")
  tab.reload()
  expect tab.value(wear) == "7" and tab.value("Boards to order") == "51,000"
  expect dot(tab, 2, "pinned", 2034) == 8334
}

test "two tabs keep each other's changes" {
  (first, second) = (open_tab("/"), open_tab("/"))
  first.type(wear, "7")
  second.type("Back in stock after", "3")
  expect first.value("Back in stock after") == "3" and second.value(wear) == "7"
}

test "a saved plan that breaks the rules is set aside" {
  tab = open_tab("/")
  tab.type("Back in stock after", "3")
  text = tab.stored(:local, "plan") else ""
  (good, bad) = each((`"turnaround":3`, `"turnaround":-1`), (`"year":2013`, `"year":2012`))
  expect text.contains(good)
  tab.store(:local, "plan", text.replace(good, bad))
  tab.reload()
  expect suggested(tab) == "47,607 boards"
}

test "Reset keeps the pinned scenario, and can be undone" {
  tab = open_tab("/")
  expect tab.is_disabled("Reset")
  tab.type(wear, "7")
  tab.click("Pin this scenario")
  tab.type(wear, "5")
  tab.click("Reset")
  expect tab.value(wear) == "9"
  tab.click("Undo")
  expect tab.value(wear) == "5"
  tab.click("Swap with pinned")
  expect tab.value(wear) == "7"
}

test "a scenario that's unpinned or pinned over can be brought back" {
  tab = open_tab("/")
  tab.click("Pin this scenario")
  tab.type(wear, "7")
  tab.click(each("Unpin", "Pin this scenario"))
  tab.click("Undo")
  expect dot(tab, 2, "pinned", 2034) == 8334 and tab.value(wear) == "7"
}

test "only the latest of two resets can be undone" {
  tab = open_tab("/")
  for age in ["7", "5"] {
    tab.type(wear, age)
    tab.click("Reset")
  }

  tab.click("Undo")
  expect tab.value(wear) == "5"
}

test "a swap withdraws Undo, which would now overwrite the other scenario" {
  tab = open_tab("/")
  tab.type(wear, "7")
  tab.click("Pin this scenario")
  tab.click("Reset")
  expect tab.is_visible("Undo")
  tab.click("Swap with pinned")
  expect not tab.is_visible("Undo")
}

test "the pinned scenario is just as it was after every kind of edit, a reset and a reload" {
  set_time_limit(3m)
  tab = open_tab("/")
  tab.type(wear, "7")
  tab.type("Size of the order", "51000")
  figures = css("aside label b, #ledger td, #source td")
  as_pinned = tab.texts(figures)
  tab.click("Pin this scenario")

  for lever in Lever.all { tab.type(lever.label, "{lever.most}") }
  tab.click("Past sales, extended")
  paste_onto(tab, "2,400", "900\t80\n".repeat(15))
  expect tab.is_visible("900 installed in 2026")
  tab.click("Reset")
  tab.click("Undo")
  tab.reload()

  tab.click("Swap with pinned")
  expect tab.value("Boards to order") == "51,000"
  expect tab.texts(figures) == as_pinned
}

test "Undo is withdrawn once another tab has pinned a scenario, which it would overwrite" {
  (first, second) = (open_tab("/"), open_tab("/"))
  first.click("Pin this scenario")
  first.click("Unpin")
  expect first.is_visible("Undo")
  second.type(wear, "7")
  second.click("Pin this scenario")
  expect not first.is_visible("Undo")
  expect second.is_visible("Pinned. Now change an assumption or the order.")
}

test "a reset's Undo is withdrawn once another tab has swapped the pinned scenario in" {
  (first, second) = (open_tab("/"), open_tab("/"))
  first.type(wear, "7")
  first.click("Pin this scenario")
  first.type(wear, "5")
  first.click("Reset")
  expect first.is_visible("Undo")
  second.click("Swap with pinned")
  expect not first.is_visible("Undo")
  expect first.value(wear) == "7"
}

test "undoing a reset keeps the edits that were made since" {
  tab = open_tab("/")
  tab.type(wear, "7")
  tab.click("Reset")
  tab.type("Back in stock after", "3")
  tab.type("Size of the order", "51000")
  tab.click("Undo")
  expect tab.value(wear) == "7"
  expect tab.value("Back in stock after") == "3" and tab.value("Boards to order") == "51,000"
}

test "Undo doesn't overwrite a pin that this tab has yet to hear of" {
  tab = open_tab("/")
  tab.click("Pin this scenario")
  theirs = (tab.stored(:local, "plan") else "").replace(`"wear_age":9`, `"wear_age":4`)
  tab.click("Unpin")
  tab.store(:local, "plan", theirs, is_heard: false)
  tab.click("Undo")
  expect tab.value(wear) == "4" and tab.is_visible("Pinned. Now change an assumption or the order.")
}

fn saved_plan(tab: BrowserTab) -> Plan { json.decode<Plan>(tab.stored(:local, "plan") else "") }

// Another tab moves a slider and pins the result, and this one isn't told.
fn change_unheard(tab: BrowserTab) {
  var theirs = saved_plan(tab)
  theirs.change_current(it => it = Lever.turnaround.moved(it, 3))
  _ = theirs.replace_pinned(theirs.current)
  tab.store(:local, "plan", json.encode(theirs), is_heard: false)
}

test "no Undo changes a plan that another tab has saved since" {
  set_time_limit(3m)
  tab = open_tab("/")
  tab.click("Pin this scenario")
  tab.type(wear, "7")
  tab.click(each("Reset", "Unpin", "Pin this scenario"))
  change_unheard(tab)
  theirs = tab.stored(:local, "plan")
  tab.click("Undo")
  expect tab.stored(:local, "plan") == theirs
  expect tab.has_text(css(".toast"), "another tab has changed the plan")
}

test "undoing a reset brings back all that it threw away, even what this tab hadn't heard of" {
  tab = open_tab("/")
  tab.type(wear, "7")
  change_unheard(tab)
  tab.click("Reset")
  tab.click("Undo")
  expect tab.value(wear) == "7" and tab.value("Back in stock after") == "3"
}

test "when the storage is full, the page says so, and Undo still has the unsaved work" {
  set_time_limit(3m)
  tab = open_tab("/")
  tab.type(wear, "5")
  tab.set_storage_full(true)
  tab.click("Pin this scenario")
  tab.type(wear, "7")
  expect tab.has_text(css("body"), "Your changes couldn't be saved on this device.")
  tab.click(each("Reset", "Unpin"))
  tab.click("Undo")
  expect tab.value(wear) == "7"
  tab.click("Swap with pinned")
  expect tab.value(wear) == "5"
}

// A paste by position, over every figure of the source data.
fn paste_over_all(tab: BrowserTab) {
  tab.click(cell("2012"))
  tab.press("right")
  paste_at_cursor(tab, "901\t81\n".repeat(15))
}

test "every step that throws the planner's figures away can be undone exactly" {
  set_time_limit(5m)
  (tab, _, _) = open_sample(0)
  before = saved_plan(tab)
  step = each(
    "paste",
    "The suggested order",
    "Past sales, extended",
    "Best value",
    "Reset",
    "Unpin",
    "Pin this scenario",
  )
  if step == "paste" { paste_over_all(tab) } else { tab.click(step) }
  expect saved_plan(tab) != before
  tab.click("Undo")
  expect saved_plan(tab) == before
}

test "a second pin or unpin, or a second paste, ends the Undo of the one before" {
  set_time_limit(3m)
  (tab, _, _) = open_sample(0)
  (first, second) =
    each(("Pin this scenario", "Unpin"), ("Unpin", "Pin this scenario"), ("paste", "paste"))
  if first == "paste" { paste_over_all(tab) } else { tab.click(first) }
  between = saved_plan(tab)
  if second == "paste" { paste_at_cursor(tab, "1\t2") } else { tab.click(second) }

  // A pin that replaces nothing has no Undo of its own.
  if first != "Unpin" {
    tab.click("Undo")
    expect saved_plan(tab) == between
  }

  expect not tab.is_visible("Undo")
}

const two_years = "2019\t60000\n2020\t50000"

test "a paste of one figure leaves the Undo of the paste before, which then keeps that figure" {
  tab = open_tab("/")
  paste_onto(tab, "2012", two_years)
  expect suggested(tab) == "53,829 boards"
  paste_at_cursor(tab, "2021\t30000")
  expect suggested(tab) == "53,920 boards" and tab.is_visible("The paste replaced 1 figure.")
  tab.click("Undo")
  expect tab.texts(css("#source td:nth-child(2)"))[7..10] == ["41,200", "38,400", "30,000"]
  expect suggested(tab) == "47,693 boards"
}

test "Reset ends the Undos of a paste and a dropped figure, and undoing it doesn't renew them" {
  tab = open_tab("/")
  enter_order(tab, "51,234")
  tab.click("Best value")
  paste_onto(tab, "2012", two_years)
  expect tab.count("Undo") == 2
  tab.click("Reset")
  expect tab.count("Undo") == 1 and tab.has_text(css(".toast"), "were reset.")
  tab.click("Undo")
  expect suggested(tab) == "53,829 boards" and tab.count("Undo") == 0
  expect tab.is_checked("Best value") and tab.value("Boards to order") == "64,795"
  tab.click("My own figure")
  expect tab.is_checked("My own figure") and tab.value("Boards to order") == "64,795"
}

test "a reset and a later paste can both be undone, in either order" {
  set_time_limit(3m)
  (tab, _, _) = open_sample(0)
  before = saved_plan(tab)
  tab.click("Reset")
  paste_over_all(tab)
  tab.click(css(".toast:nth-child({each(1, 2)}) button", text: "Undo"))
  tab.press("F8")
  tab.press("enter")
  expect saved_plan(tab) == before
}

test "the planner is told when her saved plan can't be read, and its text is kept" {
  set_time_limit(3m)
  notice = "Your saved plan couldn’t be read, so these are the invented figures."
  (tab, _, _) = open_sample(0)
  expect not tab.is_visible(notice)
  damaged = (tab.stored(:local, "plan") else "").replace(`"turnaround":1`, `"turnaround":4`)
  tab.store(:local, "plan", damaged)
  tab.reload()
  expect tab.is_visible(notice)
  tab.type(wear, "7")
  expect not tab.is_visible(notice) and tab.stored(:local, "plan.unread") == damaged
}

// A field of each kind: the stock on hand, a cost and a weight.
const typed_inputs = ["Stock on hand", "Cost of a board ordered", "Weight of “Wear sets in later”"]

fn typed_values(tab: BrowserTab) -> List<Text> { typed_inputs.map(it => tab.value(it)) }

test "stock on hand, costs and weights are saved, swapped, reset and undone with their scenario" {
  set_time_limit(3m)
  starting: List<Text> = ["0", "£40", "2"]
  hers: List<Text> = ["5,000", "£42.55", "7"]
  tab = open_tab("/")
  tab.click("Pin this scenario")
  for i, field in typed_inputs { enter(tab, field, hers[i]) }
  tab.reload()
  expect typed_values(tab) == hers
  tab.click("Swap with pinned")
  expect typed_values(tab) == starting
  tab.click("Swap with pinned")
  tab.click("Reset")
  expect typed_values(tab) == starting
  tab.click("Undo")
  expect typed_values(tab) == hers
}

test "undoing a reset keeps a cost and a weight that were entered since, and brings back the rest" {
  set_time_limit(3m)
  (tab, _, _) = open_sample(0)
  var expected = saved_plan(tab).current
  expected.costs.kept = 9
  expected.weights.variants[3] = 10
  tab.click("Reset")
  enter(tab, "Cost of a board in closing stock", "9")
  enter(tab, "Weight of “Fewer worn boards fail”", "10")
  tab.click("Undo")
  expect saved_plan(tab).current == expected
}

// A scenario as it was saved before there were costs.
fn earlier_format(wear_age: Int, order: Str) -> Text {
  batches =
    opening_scenario.fleet.batches.map(it => "\{\"year\":{it.year},\"installed\":{it.installed}}")
  """
    \{"fleet":\{"batches":[{batches.join(",")}],
    "failures":\{"early_rate":0.6,"wear_age":{wear_age},"wear_years":5,"worn_rate":9.0},
    "median_life":14},"sales":{json.encode(opening_scenario.sales)},
    "refurbishment":\{"return_rate":70.0,"success_rate":40.0,"turnaround":1},"order":{order}}
    """
}

test "an earlier plan opens with its own order and its pin, and the starting stock, costs and weights" {
  set_time_limit(3m)
  tab = open_tab("/")
  (hers, other) = (earlier_format(9, `{"own":50000}`), earlier_format(7, `"suggested"`))
  tab.store(:local, "plan", "\{\"current\":{hers},\"pinned\":{other}}")
  tab.reload()
  expect tab.is_checked("My own figure") and tab.value("Boards to order") == "50,000"
  expect typed_values(tab) == ["0", "£40", "2"]
  tab.click("Swap with pinned")
  expect tab.value("Boards to order") == "66,825" and typed_values(tab) == ["0", "£40", "2"]
}
