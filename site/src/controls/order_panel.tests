import test_tabs { BrowserTab, css, open_tab, wait }
import ../charts/reading { bar, key_of }
import ../helpers { enter, enter_order, open_under_a_year, suggested, three_orders, verdict }

with test_tabs

test "ordering on past sales shows the shortage apart from the stock" {
  tab = open_tab("/")
  expect three_orders(tab) == ["47,607", "24,186", "57,289"]
  tab.click("Past sales, extended")
  expect verdict(tab) == ["29,686", "0"]
  expect tab.is_visible("Figure 3: Stock runs short in 2032")
  expect bar(tab, 3, ".order[data-year]") == (0, 24_186)
  expect bar(tab, 3, ".unmet[data-year='2033']") == (-6275, 0)
  expect bar(tab, 3, ".stock[data-year='2033']") == (0, 0)
  tab.press_in("Year in the stock chart", "end")
  expect key_of(tab, 3) == ["Refurbished 44", "Issued 44", "Closing stock 0", "Unmet 7,309"]
}

test "one board fewer than suggested falls short, and any more are left over" {
  tab = open_tab("/")
  expect verdict(tab) == ["0", "0"]
  enter_order(tab, "47606")
  expect verdict(tab) == ["1", "0"] and tab.is_checked("My own figure")
  tab.type("Size of the order", "50000")
  expect verdict(tab) == ["0", "2,393"] and tab.value("Boards to order") == "50,000"
  expect tab.is_visible("Figure 3: Stock lasts, with 2,393 to spare")
}

test "with every board refurbished in under a year, one board lasts and none doesn't" {
  set_time_limit(3m)
  tab = open_under_a_year()
  tab.type("Failed boards sent back", "100")
  tab.type("Returns that can be refurbished", "100")
  expect suggested(tab) == "1 board"
  enter_order(tab, "0")
  expect verdict(tab) == ["63,252", "0"]
}

test "the planner's own figure stays fixed, while the suggested one follows the assumptions" {
  tab = open_tab("/")
  tab.click("My own figure")
  tab.type("Failed boards sent back", "0")
  expect tab.value("Boards to order") == "47,607" and verdict(tab) == ["15,645", "0"]
  tab.click("The suggested order")
  expect tab.value("Boards to order") == "63,252" and verdict(tab) == ["0", "0"]
}

test "an order can be typed with commas, as the page prints it, and past the slider's end" {
  tab = open_tab("/")
  enter_order(tab, "150,000")
  expect verdict(tab) == ["0", "102,393"]
}

test "an entry that isn't a number of boards changes nothing" {
  tab = open_tab("/")
  enter_order(tab, each("", "-5", "lots", "12.5", "1000000000"))
  expect verdict(tab) == ["0", "0"] and tab.is_checked("The suggested order")
}

test "a refusal says once what's allowed, however she finishes the entry" {
  set_time_limit(3m)
  tab = open_tab("/")
  (text, quoted) = each(("50k", "“50k”"), ("1000000000", "“1000000000”"), ("", "blank"))
  tab.type("Boards to order", text)
  if each(true, false) { tab.press("enter") }
  tab.press("tab")
  expect tab.count(css(".toast")) == 1
    and tab.has_text(
      css(".toast"),
      "Nothing was changed. Your own figure must be a whole number from 0 to 999,999,999, and not {quoted}.",
    )
  expect tab.value("Boards to order") == "47,607" and tab.is_checked("The suggested order")
}

test "the slider's end follows the three orders, and not her own figure" {
  tab = open_tab("/")
  size = "Size of the order"
  expect tab.attribute(size, "max") == "80000"
  enter_order(tab, "150,000")
  expect tab.attribute(size, "max") == "80000" and tab.value(size) == "80000"
  enter(tab, "Stock on hand", "70,000")
  expect tab.attribute(size, "max") == "100" and tab.value("Boards to order") == "150,000"
  expect verdict(tab) == ["0", "172,393"]
}

test "the slider catches up with a figure that was past its end, once the end has moved" {
  tab = open_tab("/")
  enter_order(tab, "90000")
  tab.type("Wear sets in after", "5")
  expect tab.value("Size of the order") == "90000"
}

test "the planner's own figure can be brought back after she chooses another order" {
  tab = open_tab("/")
  enter_order(tab, "51234")
  tab.click("The suggested order")
  tab.click("Undo")
  expect tab.value("Boards to order") == "51,234" and tab.is_checked("My own figure")
}

test "her own figure stays on offer through all the other orders, until she enters a new one" {
  tab = open_tab("/")
  enter_order(tab, "51234")
  for order in ["The suggested order", "Past sales, extended", "Best value"] { tab.click(order) }
  tab.click("Undo")
  expect tab.value("Boards to order") == "51,234"

  tab.click("The suggested order")
  expect tab.has_text(css(".toast"), "Your own figure of 51,234 boards was dropped.")
  enter_order(tab, "52000")
  expect not tab.is_visible("Undo")
}

test "entering the figure that's already shown fixes it in place" {
  tab = open_tab("/")
  enter_order(tab, "47607")
  expect tab.is_checked("My own figure")
  tab.type("Wear sets in after", "7")
  expect three_orders(tab)[0] == "66,825"
  expect tab.value("Boards to order") == "47,607" and verdict(tab) == ["23,708", "0"]
}

test "any valid entry becomes her own figure, whatever was shown and however she finishes it" {
  set_time_limit(5m)
  tab = open_tab("/")
  (choice, shown) = each(("The suggested order", 47_607), ("Past sales, extended", 24_186))
  finish = each("enter", "shift+enter", "tab", "click")
  for figure in [shown, shown + 1] {
    for text in ["{figure}", figure.with_commas(), figure.with_commas()] {
      tab.click(choice)
      tab.type("Boards to order", text)
      if finish == "click" { tab.click(css("#order h3")) } else { tab.press(finish) }
      expect tab.is_checked("My own figure") and tab.value("Size of the order") == "{figure}"
      expect tab.value("Boards to order") == figure.with_commas()
    }
  }
}

test "tabbing through the field selects nothing, whatever was typed there earlier" {
  set_time_limit(3m)
  tab = open_tab("/")
  earlier: List<Text> = each([], ["47607"], ["50000"], ["47607", "47607x"])
  for text in earlier { tab.type("Boards to order", text) }
  tab.click("Past sales, extended")
  tab.press("tab")
  expect tab.is_focused("Boards to order")
  tab.press("tab")
  expect tab.is_checked("Past sales, extended")
}

test "a figure that's typed key by key isn't chosen until it's finished" {
  tab = open_tab("/")
  tab.type("Boards to order", "")
  for digit in ["5", "1", "2"] { tab.press(digit) }
  expect tab.value("Boards to order") == "512" and tab.is_checked("The suggested order")
  tab.press("enter")
  expect tab.value("Boards to order") == "512" and tab.is_checked("My own figure")
}

test "a click on the slider wins over the figure that was being typed" {
  tab = open_tab("/")
  tab.type("Boards to order", each("47607", "50000"))
  tab.point_at("Size of the order", 1.0, 8.0)
  tab.pointer_down()
  tab.pointer_up()
  expect tab.value("Boards to order") == "0" and verdict(tab) == ["63,252", "0"]
}

test "leaving an entry that isn't valid doesn't choose the figure that comes back in its place" {
  set_time_limit(3m)
  tab = open_tab("/")
  tab.type("Boards to order", each("", "lots"))
  if each(true, false) { tab.press("tab") } else { tab.click(css("#order h3")) }
  expect tab.value("Boards to order") == "47,607" and tab.is_checked("The suggested order")
}

test "stock on hand comes off the suggested order and the one from past sales" {
  tab = open_tab("/")
  enter(tab, "Stock on hand", "5000")
  expect tab.value("Stock on hand") == "5,000" and tab.is_checked("The suggested order")
  expect three_orders(tab) == ["42,607", "19,186", "52,289"] and verdict(tab) == ["0", "0"]
  expect tab.is_visible(
    "The smallest order that meets every repair to the end of 2036, with 5,000 on hand."
  )
  enter(tab, "Stock on hand", "70,000")
  expect three_orders(tab) == ["0", "0", "0"] and verdict(tab) == ["0", "22,393"]
}

test "a stock on hand that isn't allowed changes nothing, and the page says what is" {
  set_time_limit(3m)
  tab = open_tab("/")
  text = each("5,000,001", "-1", "5k")
  enter(tab, "Stock on hand", text)
  expect tab.has_text(
    css(".toast"),
    "Stock on hand must be a whole number from 0 to 5,000,000, and not “{text}”.",
  )
  expect tab.value("Stock on hand") == "0" and tab.is_disabled("Reset")
}

test "the stock on hand and the order are read alike, and each is refused by its own name and limit" {
  set_time_limit(3m)
  tab = open_tab("/")
  enter(tab, "Stock on hand", " 5,000 ")
  expect tab.value("Stock on hand") == "5,000"
  expect tab.is_checked("The suggested order") and tab.value("Boards to order") == "42,607"

  saved = tab.stored(:local, "plan")
  enter(tab, "Stock on hand", "50,00")
  enter_order(tab, "50,00")
  for refusal in [
    "Stock on hand must be a whole number from 0 to 5,000,000",
    "Your own figure must be a whole number from 0 to 999,999,999",
  ] {
    expect tab.is_visible("Nothing was changed. {refusal}, and not “50,00”.")
  }

  expect tab.stored(:local, "plan") == saved
  enter_order(tab, " 45,000 ")
  expect verdict(tab) == ["0", "2,393"]
}

test "unlike the order, a stock on hand that's entered just as it's shown saves nothing" {
  tab = open_tab("/")
  tab.press_in("Stock on hand", "enter")
  tab.type("Stock on hand", "0")
  tab.press(each("enter", "tab"))
  expect tab.stored(:local, "plan") is none
}

test "the best value follows the assumptions, and outlasts a reload" {
  tab = open_tab("/")
  tab.click("Best value")
  expect tab.value("Boards to order") == "57,289" and verdict(tab) == ["0", "9,682"]
  tab.type("Wear sets in after", "8")
  expect tab.value("Boards to order") == "69,104"
  tab.type("Wear sets in after", "16")
  expect three_orders(tab)[0] == "9,465" and tab.value("Boards to order") == "11,662"
  tab.reload()
  tab.type("Wear sets in after", "9")
  expect tab.is_checked("Best value") and tab.value("Boards to order") == "57,289"
}

fn open_with_own_order_dropped() -> BrowserTab {
  tab = open_tab("/")
  enter_order(tab, "51,234")
  tab.click("Best value")
  expect tab.value("Boards to order") == "57,289" and tab.is_visible("Undo")
  tab
}

test "choosing her own figure again brings it back, and ends the offer of Undo" {
  tab = open_with_own_order_dropped()
  tab.click("My own figure")
  expect tab.value("Boards to order") == "51,234" and not tab.is_visible("Undo")
  tab.press("up")
  expect tab.is_checked("Best value")
  tab.press("down")
  expect tab.value("Boards to order") == "51,234" and not tab.is_visible("Undo")
}

test "the order that's shown becomes hers once the Undo has gone, or if she enters it" {
  set_time_limit(3m)
  tab = open_with_own_order_dropped()
  if each(true, false) {
    wait(11s)
    expect not tab.is_visible("Undo")
    tab.click("My own figure")
  } else {
    tab.press_in("Boards to order", "enter")
  }

  expect tab.is_checked("My own figure") and tab.value("Boards to order") == "57,289"
  expect not tab.is_visible("Undo")
}

test "whatever she does meanwhile, her own figure comes back just if its Undo is still on offer" {
  set_time_limit(5m)
  tab = open_tab("/")
  tab.click("Pin this scenario")
  for step in each(
    ["The suggested order", "Past sales, extended", "slider", "bad entry"],
    ["Swap with pinned", "Unpin", "Pin this scenario", "Reset"],
    ["dismiss", "reload", "another tab", "entry"],
  ) {
    enter_order(tab, "51234")
    tab.click("Best value")
    match step {
      "slider" => tab.type("Wear sets in after", "7")
      "bad entry" => enter_order(tab, "lots")
      "dismiss" => tab.click("Dismiss")
      "reload" => tab.reload()
      "another tab" => open_tab("/").type("Wear sets in after", "7")
      "entry" => {
        enter_order(tab, "40000")
        tab.click("Best value")
      }
      else => tab.click(step)
    }

    offer = css(".toast", showing: "Your own figure of")
    on_offer = tab.texts(offer).first().map(it => Text(it.words().list()[4]))
    expected = on_offer else tab.value("Boards to order")
    tab.click("My own figure")
    expect tab.value("Boards to order") == expected and tab.count(offer) == 0
    tab.reload()
    expect tab.is_checked("My own figure") and tab.value("Boards to order") == expected
  }
}

test "her own figure doesn't come back into a plan that another tab has saved unheard" {
  tab = open_with_own_order_dropped()
  theirs = (tab.stored(:local, "plan") else "").replace(`"wear_age":9`, `"wear_age":8`)
  tab.store(:local, "plan", theirs, is_heard: false)
  tab.click("My own figure")
  expect tab.value("Wear sets in after") == "8" and tab.value("Boards to order") == "57,289"
}
