// The Timber order tab. The numbered cases are the owner's.
import test_tabs { BrowserTab, css, open_tab, role }
import ./steps { enter, left_out, to_buy }

with test_tabs

const example_order: List<Text> = [
  "90 × 45 MGP10|12 of 6000 1 of 2400|74.4 m",
  "70 × 35 MGP10|5 of 6000 1 of 4800|34.8 m",
  "190 × 45 MGP10|1 of 3600|3.6 m",
  "90 × 35 MGP10|1 of 2400|2.4 m",
]

fn open_order() -> BrowserTab {
  tab = open_tab("/")
  tab.click("Timber order")
  tab
}

fn tick(tab: BrowserTab, wall: Str) { tab.click(role(:checkbox, wall)) }

fn covers(tab: BrowserTab) -> Text { tab.texts(css(".lists .covers")).join("|") }

test "case 1: the example's order" {
  tab = open_order()
  expect covers(tab) == "This order covers North, Bathroom: 71 pieces on 21 sticks."
  expect to_buy(tab) == example_order and left_out(tab) == []
}

test "case 2: the order covers just the ticked walls" {
  tab = open_order()
  tick(tab, "North")
  expect covers(tab) == "This order covers Bathroom: 23 pieces on 8 sticks."
  expect to_buy(tab) == [example_order[1], "90 × 45 MGP10|1 of 2400|2.4 m", example_order[3]]
  tab.click("All walls")
  expect tab.texts(css(".whole-job > .muted"))[0].starts_with("71 pieces for 2 walls.")
  tab.click("Timber order")
  tick(tab, "Bathroom")
  expect covers(tab) == "No wall is ticked, so there's nothing to buy." and to_buy(tab) == []
}

test "a new wall and a copy start ticked, and a tick stays with its wall" {
  tab = open_order()
  tick(tab, "North")
  tab.click(each("Copy wall", "Add wall"))
  expect covers(tab).starts_with("This order covers Bathroom, Wall 1:")
  tab.click(role(:tab, "North"))
  tab.click("Remove wall")
  expect covers(tab).starts_with("This order covers Bathroom, Wall 1:")
}

test "a tick is undone and redone without leaving the wall that's open" {
  tab = open_order()
  tick(tab, "Bathroom")
  tab.click("Undo")
  expect to_buy(tab) == example_order and tab.value("Wall name") == "North"
  tab.click("Redo")
  expect not tab.is_checked(role(:checkbox, "Bathroom")) and tab.value("Wall name") == "North"
}

test "a lintel with no size and its warning show only while their wall is ticked" {
  tab = open_order()
  tab.click("Select W1")
  enter(tab, "Opening width", "2200")
  expect left_out(tab) == ["North item 7 (Lintel), 1 at 2380. It has no size."]
  expect tab.has_text(css(".timber-order .alert"), "North: W1 is 2200 wide")
  tick(tab, "North")
  expect left_out(tab) == [] and tab.count(css(".timber-order .alert")) == 0
}
