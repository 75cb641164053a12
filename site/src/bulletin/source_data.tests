import random
import test_tabs { BrowserTab, css, open_tab }
import ../helpers {
  cell, click_still, open_phone, paste_at_cursor, paste_onto, retype, rows_of, suggested,
  three_orders,
}

with test_tabs

test "past sales are listed beside what the model would have needed" {
  tab = open_tab("/")
  expect tab.texts(css("#source td .muted")).last() == "2,160"
  expect tab.texts(css("#fit"))
    == ["Over these years, the model needs 12,712 boards, against 12,685 sold."]
}

test "an edited installation changes the order, and not the pinned scenario" {
  tab = open_tab("/")
  tab.click("Pin this scenario")
  retype(tab, "41,200", "60000")
  expect suggested(tab) == "51,565 boards"
  expect tab.is_visible("60,000 installed in 2019")
  expect rows_of(tab, "#differences")[6..] == [
    "Boilers installed | 249,500 | 268,300 | +18,800",
    "Installed in 2019 | 41,200 | 60,000 | +18,800",
  ]
}

test "clicking a cell doesn't scroll the grid from under the pointer" {
  tab = open_tab("/")
  tab.hover(cell("3,600"))
  before = tab.bounding_box(cell("3,600")).y
  tab.click(cell("3,600"))
  expect tab.bounding_box(cell("3,600")).y == before
}

test "edited sales change the trend's order alone" {
  tab = open_tab("/")
  retype(tab, "2,127", "9000")
  points = tab.texts(css("#main-points dd"))
  expect points[0] == "47,607 boards"
  expect points[4..6] == ["113,312 boards", "That lasts, and leaves 65,705 boards over."]
}

test "a figure that's out of range is refused" {
  set_time_limit(3m)
  tab = open_tab("/")
  retype(tab, "41,200", each("-1", "5000001", "many", "1,5", ""))
  expect suggested(tab) == "47,607 boards"
}

test "with no boilers at all, the page says that nothing is needed" {
  tab = open_tab("/")
  tab.click("2,400 installed in 2012")
  paste_onto(tab, "2,400", "0\t0\n".repeat(15))
  expect suggested(tab) == "0 boards"
  expect tab.is_visible("Figure 2: No more boards are needed")
  expect tab.is_visible("The 2012 boilers need no boards over the ten years.")
}

test "the largest figures can be pasted, with commas, under harsh assumptions" {
  tab = open_tab("/")
  tab.type("Wear sets in after", "2")
  tab.type("Worn boards failing a year", "250")
  tab.type("Half are retired after", "24")
  tab.type("Failed boards sent back", "0")
  paste_onto(tab, "2,400", "5,000,000\t5,000,000\n".repeat(15))
  expect three_orders(tab) == ["152,785,346", "50,000,000", "152,785,346"]
  expect tab.texts(css("#figure-1 .tick")).last() == "80.0m"
}

test "finishing a cell keeps what another tab has entered beside it" {
  set_time_limit(3m)
  (first, second) = (open_tab("/"), open_tab("/"))
  first.double_click(cell("2,800"))
  first.type(css("#source input"), "7777")
  retype(second, "2,127", "9000")
  first.press("enter")
  expect rows_of(first, "#source")[14].starts_with("2026 | 7,777 | 9,000 |")
}

test "a cell changes only its own figure, whatever happened while it was open" {
  set_time_limit(5m)
  tab = open_tab("/")
  tab.click("Pin this scenario")
  paste_onto(tab, "2,400", "7001\t8002")
  column = each(0, 1)
  figures = css("#source td:is(:nth-child(2), :nth-child(3))")

  // A mistyped figure keeps its cell open when the focus leaves.
  tab.double_click(cell(["7,001", "8,002"][column]))
  tab.type(css("#source input"), "555x")
  tab.click(each("Reset", "Swap with pinned"))
  var expected = tab.texts(figures)
  expected[column] = "555"

  tab.type(css("#source input"), "555")
  tab.press("enter")
  expect tab.texts(figures) == expected
}

test "a paste in the wrong column can be undone" {
  set_time_limit(3m)
  tab = open_tab("/")
  retype(tab, "2,400", "7777")
  paste_onto(tab, "7,777", "2012\t500\n2013\t600")
  expect tab.is_visible("2,012 installed in 2012")
  tab.click("Undo")
  expect tab.is_visible("7,777 installed in 2012")
}

// Each year's installations and sales, without what's modeled from them.
fn entered(tab: BrowserTab) -> List<Text> {
  tab.texts(css("#source tbody td:nth-child(-n+3)")).chunks(3).map(row => row.join("\t"))
}

test "the opening data changes nothing, when it's pasted with its years, newest first" {
  tab = open_tab("/")
  opening = entered(tab)
  expect opening.size == 15 and opening[14] == "2026\t2,800\t2,127"
  paste_onto(tab, "2012", opening.reversed().join("\n"))
  expect entered(tab) == opening
  expect three_orders(tab) == ["47,607", "24,186", "57,289"] and not tab.is_visible("Undo")
}

test "whichever years are pasted, onto whichever year, each gets just its own figures" {
  set_time_limit(5m)
  tab = open_tab("/")
  var expected = entered(tab), rng = random.new(each(1, 2, 3))
  var years = List.filled_by(15, i => 2012 + i)
  for start in 2012..=2026 {
    rng.shuffle(edit years)
    var sheet = List<Text>()
    for year in years[..1 + rng.below(15)] {
      line = "{year}\t{rng.below(5_000_001).with_commas()}\t{rng.below(5_000_001).with_commas()}"
      sheet.push(line)
      expected[year - 2012] = line
    }

    tab.click(css("#source td:first-child", text: "{start}"))
    paste_at_cursor(tab, sheet.join("\n"))
    expect entered(tab) == expected
  }
}

test "a paste by year changes just those years, even from the last row, and can be undone" {
  tab = open_tab("/")
  opening = entered(tab)
  paste_onto(tab, "2026", "2016\t500\t5\t99\r\n2014\t700\t7\t99\r\n")
  var expected = copy opening
  expected[2] = "2014\t700\t7"
  expected[4] = "2016\t500\t5"
  expect entered(tab) == expected
  tab.click("Undo")
  expect entered(tab) == opening
}

// Each is a second row, and why it's refused.
const refusals = [
  ("2011\t700\t7", "“2011” isn’t a year from 2012 to 2026"),
  (
    "Total of all the years that are listed above",
    "“Total of all the years that ar…” isn’t a year from 2012 to 2026",
  ),
  ("\t700\t7", "the year is missing"),
  ("2013\t700\t7", "2013 is there twice"),
  ("2014\t-1\t7", "the boilers installed in 2014 must be a whole number from 0 to 5,000,000"),
  ("2014\t700\t", "the boards sold in 2014 must be a whole number from 0 to 5,000,000"),
  ("2014\t700\t7\t7\t7", "2014 has more columns than the source data"),
]

test "one faulty row stops a whole paste by year, and the page says which and why" {
  set_time_limit(3m)
  (row, reason) = refusals[each(0..7)]
  tab = open_tab("/")
  opening = entered(tab)
  paste_onto(tab, "2012", "2013\t500\t5\n{row}")
  expect entered(tab) == opening
  expect tab.has_text(css(".toast"), "Nothing was changed. Row 2 of the paste: {reason}.")
}

test "a block that reaches the Year column is pasted into by year, wherever it was begun" {
  tab = open_tab("/")
  tab.click(cell("2,400"))
  tab.press("shift+left")
  paste_at_cursor(tab, "2013\t500")
  expect entered(tab)[..2] == ["2012\t2,400\t11", "2013\t500\t41"]
  expect tab.has_text(css(".toast"), "The paste replaced 1 figure.")
}

test "the grid's refusal of one paste isn't left under a later paste by year" {
  tab = open_tab("/")
  refusal = "Nothing was changed. In 2012, Installed: must be a whole number from 0 to 5,000,000"
  for _ in 0..2 {
    paste_onto(tab, "2,400", "many")
    expect tab.is_visible(refusal)
    paste_onto(tab, "2012", "2016\t500\t5")
    expect not tab.is_visible(refusal)
    tab.click("Undo")
  }
}

// Presses a key on 2019's Installed cell.
fn shows_after(tab: BrowserTab, key: Str, words: Str) -> Bool {
  tab.click(cell("41,200"))
  tab.press(key)
  tab.is_visible(words)
}

test "words that a paste by year has hidden stay hidden if a key gives them again, until an edit" {
  set_time_limit(3m)
  (key, words) = each(
    ("delete", "Nothing was changed. In 2019, Installed: This can't be blank."),
    ("ctrl+c", "Copied 1 cell"),
  )
  tab = open_tab("/")
  expect shows_after(tab, key, words)
  paste_onto(tab, "2012", "2016\t500")
  expect not shows_after(tab, key, words)
  retype(tab, "2,400", "7")
  expect shows_after(tab, key, words)
}

fn type_keys(tab: BrowserTab, text: Str) {
  for key in text.chars { tab.press("{key}") }
}

test "Down or Up finishes a cell, so the next figure goes in the next row" {
  set_time_limit(3m)
  (key, row, line, order) = each(
    ("down", 8, "2020\t600\t990", "31,645 boards"),
    ("up", 6, "2018\t600\t521", "31,462 boards"),
  )
  tab = open_tab("/")
  tab.click(cell("41,200"))
  type_keys(tab, "500")
  tab.press(key)
  type_keys(tab, "600")
  tab.press("enter")
  expect entered(tab)[7] == "2019\t500\t809" and entered(tab)[row] == line
  expect suggested(tab) == order
}

// Each key that finishes a cell, and how many rows it moves.
const finishing_keys = [("down", 1), ("enter", 1), ("shift+down", 1), ("up", -1), ("shift+up", -1)]

test "figures that are typed up and down a column each go in their own cell, even at its ends" {
  set_time_limit(5m)
  (start, first_row, column) = each(("2,400", 0, 1), ("809", 7, 2), ("2,800", 14, 1))
  tab = open_tab("/")
  var expected = entered(tab).map(line => line.split('\t').list().map(it => Text(it)))
  var row = first_row
  tab.click(cell(start))
  for i, (key, rows) in finishing_keys[..] + finishing_keys.reversed() {
    figure = "{70 + i}"
    type_keys(tab, figure)
    tab.press(key)
    expected[row][column] = figure
    row = (row + rows).clamp(0, 14)
    expect entered(tab) == expected.map(it => it.join("\t"))
  }
}

test "every key that finishes a cell refuses a bad figure alike, and leaves it open to be mended" {
  set_time_limit(3m)
  (key, _) = finishing_keys[each(0..5)]
  tab = open_tab("/")
  tab.click(cell("41,200"))
  type_keys(tab, "5x")
  tab.press(key)
  expect tab.value(css("#source input")) == "5x" and tab.is_focused(css("#source input"))
  expect tab.is_visible("Installed: must be a whole number from 0 to 5,000,000")
  expect suggested(tab) == "47,607 boards"
  for mend in ["backspace", "0", "enter"] { tab.press(mend) }
  expect entered(tab)[7] == "2019\t50\t809"
}

test "Left and Right move within a cell's text" {
  tab = open_tab("/")
  tab.click(cell("41,200"))
  for key in ["1", "3", "left", "2", "right", "4", "enter"] { tab.press(key) }
  expect entered(tab)[7] == "2019\t1,234\t809"
}

// `paste` goes straight to its target, while Ctrl+V leaves the browser to choose who hears of it.
// Those keys use the browser's real clipboard, which only a copy from a field can fill.
fn copy_line(tab: BrowserTab, line: Str) {
  field = "Cost of a board ordered"
  tab.type(field, "")
  tab.paste(field, line)
  tab.press("ctrl+a")
  tab.press("ctrl+c")
  tab.type(field, "£40")
}

fn select_first_word(tab: BrowserTab, target: Str) {
  tab.point_at(target, 8.0, 10.0)
  tab.double_click(target)
}

test "a paste works while the suggested order is still selected" {
  tab = open_tab("/")
  copy_line(tab, "60000")
  select_first_word(tab, css("#suggested-order"))
  tab.click(cell("41,200"))
  tab.press("ctrl+v")
  expect suggested(tab) == "51,565 boards"
}

test "rows are pasted by year while a word beside the grid is still selected, and can be undone" {
  tab = open_tab("/")
  select_first_word(tab, css("#fit"))
  paste_onto(tab, "2012", "2019\t60000\n2020\t50000")
  expect suggested(tab) == "53,829 boards"
  tab.click("Undo")
  expect suggested(tab) == "47,607 boards"
}

test "a paste goes to whatever has the focus, and nowhere else, whatever was selected before" {
  set_time_limit(5m)
  selected = each(css("h1"), css("#fit"), css("#source [role='status']"), "Boards to order")
  tab = open_tab("/")
  var expected = entered(tab)

  // Each is what's clicked, what's pasted, and the row of the source data that it should give.
  for (target, line, row) in [
    (cell("2,400"), "7\t8", "2012\t7\t8"),
    (cell("2026"), "2013\t9", "2013\t9\t41"),
    (css("#batches button:first-child"), "2014\t5", ""),
    ("Stock on hand", "123", ""),
  ] {
    // This gives the line under the grid some words, and leaves the cursor in the Year column.
    paste_onto(tab, "5,600", "many")
    tab.press("left")

    copy_line(tab, line)
    select_first_word(tab, selected)
    tab.click(target)
    tab.press("ctrl+v")
    if row.first_bytes(4).to_int() is some(year) { expected[year - 2012] = row }
    expect entered(tab) == expected
  }

  expect tab.value("Stock on hand").contains("123")
}

test "a paste that the browser sends to a selected heading of the grid can be undone too" {
  tab = open_tab("/")
  opening = entered(tab)
  copy_line(tab, "7\t8")
  tab.click(cell("2,400"))
  tab.double_click(css("#source th", text: "Installed"))
  tab.click("Download as CSV")
  tab.press("ctrl+v")
  expect entered(tab)[0] == "2012\t7\t8"
  tab.click("Undo")
  expect entered(tab) == opening
}

test "a paste into a cell that's being typed in goes into its text" {
  tab = open_tab("/")
  copy_line(tab, "0000")
  select_first_word(tab, css("#fit"))
  tab.click(cell("41,200"))
  tab.press("6")
  tab.press("ctrl+v")
  expect tab.value(css("#source input")) == "60000"
  expect suggested(tab) == "47,607 boards"
}

test "a press on another cell finishes an edit, and the grid stays under the pointer" {
  set_time_limit(5m)
  tab = open_tab("/")
  (edited, pressed) = (css("#source tr:nth-child(2) td:nth-child(2)"), cell("62"))

  // At some of these widths, the sentence above the grid gains or loses a line.
  for width in 484..=508 by 6 {
    tab.resize(width, 1200)
    tab.hover(cell("2026"))
    for figure in ["5000000", "3600"] {
      tab.double_click(edited)
      tab.type(css("#source input"), figure)
      before = tab.bounding_box(pressed).y
      click_still(tab, pressed)
      expect (tab.bounding_box(pressed).y - before).abs() < 1.0
      expect tab.texts(css("#source td[aria-selected='true']")) == ["62"]
    }
  }
}

test "a finger on another cell keeps the figure being typed: a tap takes it, and a swipe leaves it" {
  set_time_limit(5m)
  (opening, is_swipe) = (each("tap", "mouse"), each(false, true))
  tab = open_phone()
  (edited, other) = (cell("41,200"), cell("521"))
  if opening == "tap" { tab.tap(edited) } else { tab.click(edited) }
  for key in ["6", "0", "0", "0", "0"] { tab.press(key) }
  if is_swipe {
    tab.finger_down(other, 20.0, 10.0)
    tab.finger_move(other, 20.0, -60.0)
    tab.finger_up()
    expect suggested(tab) == "47,607 boards"
    expect tab.value(css("#source input")) == "60000"
  }

  tab.tap(other)
  expect suggested(tab) == "51,565 boards"
  expect tab.texts(css("#source td[aria-selected='true']")) == ["521"]
}
