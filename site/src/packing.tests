// The timber that makes up a lintel's thickness, as the builder sees it on the page.
import test_tabs { BrowserTab, css, open_tab, role }
import ./steps { rows }

with test_tabs

// A part's lines in the cutting list, each as its size, its length and its quantity.
fn listed(tab: BrowserTab, part: Str) -> List<Text> {
  rows(tab).filter_map(row => row.cut_text("|{part}|").1.map(rest => Text(rest)))
}

fn pieces_to_cut(tab: BrowserTab) -> Text { tab.texts(css(".figures dd"))[3] }

test "each of the example's thin lintels has its packing listed and counted" {
  tab = open_tab("/")
  expect listed(tab, "Lintel packing") == ["190 × 45 MGP10|1690|1", "90 × 45 MGP10|980|1"]
  expect pieces_to_cut(tab) == "48"
  expect tab.texts(css(".totals li")) == ["90 × 45 MGP10 72.3 m", "190 × 45 MGP10 3.4 m"]
  tab.click(role(:tab, "Bathroom"))
  expect listed(tab, "Lintel packing") == ["90 × 25 MGP10|860|1"]
  tab.click("All walls")
  expect listed(tab, "Lintel packing")
    == ["190 × 45 MGP10|1690|1", "90 × 45 MGP10|980|1", "90 × 25 MGP10|860|1"]
}
