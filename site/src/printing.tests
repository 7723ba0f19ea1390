import test_tabs { css, open_tab, role }
import ./steps { enter, left_out, rows, saw_plan, sheet, to_buy }

with test_tabs

test "the printout has each wall's list and marks, and nothing else of the page" {
  tab = open_tab("/")
  on_screen = rows(tab)
  tab.click("Print site sheets")
  expect tab.is_visible("Close") and tab.is_visible(css("#board"))
  tab.set_printing(true)
  expect tab.texts(css(".site-sheet h2")) == [
    "North: cutting list",
    "North: plate marks",
    "Bathroom: cutting list",
    "Bathroom: plate marks",
    "All walls: cutting list",
    "Timber order",
    "Saw plan",
  ]
  (list_sheet, marks_sheet) = (sheet(tab, "North: cutting list"), sheet(tab, "North: plate marks"))
  expect rows(tab, selector: list_sheet) == on_screen
  expect tab.count(css("{list_sheet} .tag")) == 48
  expect tab.count(css("{marks_sheet} .mark")) == 41
  expect tab.texts(css(".stick small")).last() == "90 × 35 MGP10"
  expect not tab.is_visible("Close") and not tab.is_visible(css("#board"))
}

test "one wall can be printed alone, and its warnings go with it" {
  tab = open_tab("/")
  tab.click(role(:tab, "Bathroom"))
  tab.focus("Door D1")
  enter(tab, "From left end", "300")
  enter(tab, "Opening width", "2400")
  tab.click("Print site sheets")
  tab.click("Every wall")
  expect tab.texts(css(".site-sheet h2")) == ["Bathroom: cutting list", "Bathroom: plate marks"]
  expect tab.count(css(".site-sheet .warnings p")) == 2
  expect tab.texts(css(".site-sheet .flagged")) == ["NO SIZE"]
  expect tab.texts(css(".site-sheet strong")) == ["Sizes not confirmed", "Sizes not confirmed"]
}

test "the sheets stop saying that the sizes aren't confirmed once they are" {
  tab = open_tab("/")
  tab.click("Lintel table")
  tab.click("This table and every wall's sizes are from my engineer")
  tab.press("ctrl+p")
  expect tab.count(css(".site-sheet")) == 7 and tab.count(css(".site-sheet strong")) == 0
}

test "a lintel that's thinner than its wall is to be packed out, on the page and on the sheets" {
  tab = open_tab("/")
  enter(tab, "Timber depth", "140")
  notes: List<Text> = [
    "W1's lintel is 95 thinner than the wall. Set it flush with one face, and its packing flush with the other.",
    "D1's lintel is 95 thinner than the wall. Set it flush with one face, and its packing flush with the other.",
  ]
  expect tab.texts(css(".bench .packing")) == notes
  tab.click("Print site sheets")
  expect tab.texts(css("{sheet(tab, "North: cutting list")} .packing")) == notes
}

test "the order and the saw plan are printed as on the tab, and both say what's left out" {
  tab = open_tab("/")
  tab.click("Timber order")
  enter(tab, "Stock lengths", "5400, 2400, 5400")
  tab.click("Print site sheets")
  (order_sheet, plan_sheet) = (sheet(tab, "Timber order"), sheet(tab, "Saw plan"))
  expect to_buy(tab, selector: order_sheet) == to_buy(tab) and to_buy(tab).size == 4
  expect saw_plan(tab, selector: plan_sheet) == saw_plan(tab) and saw_plan(tab).size > 4
  expect saw_plan(tab, selector: order_sheet) == []
  for place in [order_sheet, plan_sheet] {
    expect left_out(tab, selector: place) == left_out(tab) and left_out(tab).size == 2
    expect tab.has_text(css("{place} .covers"), "covers North, Bathroom")
  }
}

test "a job of one wall has its order printed too, and says if that wall isn't ticked" {
  is_ticked = each(true, false)
  tab = open_tab("/")
  tab.click("Remove wall")
  tab.click("Timber order")
  if not is_ticked { tab.click(role(:checkbox, "Bathroom")) }
  tab.click("Print site sheets")
  expect tab.texts(css(".site-sheet h2"))
    == ["Bathroom: cutting list", "Bathroom: plate marks", "Timber order", "Saw plan"]
  covers = if is_ticked {
    "This order covers Bathroom: 23 pieces on 8 sticks."
  } else {
    "No wall is ticked, so there's nothing to buy."
  }

  expect tab.texts(css(".site-sheet .covers")) == [covers, covers]
}

// A4 is 718 pixels wide between the usual margins. A test can't set the font size or the scale, but
// 20 px text or a scale of 125% leaves the room that 574 would. Margins of 20 mm leave 642.
test "larger text, a larger scale or wider margins cut no marks off the example's strips" {
  tab = open_tab("/")
  tab.click("Print site sheets")
  tab.set_printing(true)
  tab.resize(each(574, 642), 1000)
  expect not tab.overflows_horizontally(css(".site-sheet .rolls"))

  figures = ["North", "Bathroom"].flat_map(wall => {
    marks_sheet = sheet(tab, "{wall}: plate marks")
    ["top", "bottom"].map(plate => tab.texts(css("{marks_sheet} .plate-{plate} .figure")))
  })

  expect figures.map(it => it.size) == [21, 20, 11, 10]
  for north in figures[..2] { expect north.has("2767") and north.has("5955") }

  for bathroom in figures[2..] { expect bathroom.last() == "2965" }
}
