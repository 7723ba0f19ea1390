import json
import test_tabs { BrowserTab, css, open_blank_tab, open_tab, role }
import ./rules/job { Job, example_job }
import ./steps { chain, enter, enter_other_face, example_order, other_sheets, pick, to_buy }

with test_tabs

fn open(tab: BrowserTab, bytes: [u8]) {
  tab.add_file("job.json", "application/json", bytes)
  pick(tab, "Open a file")
  tab.drop_files(css(".drop-zone"), ["job.json"])
}

// Saves the job to a file, starts a new one, runs `while_blank`, and opens the file again.
fn save_and_reopen(tab: BrowserTab, while_blank: fn()) {
  pick(tab, "Save to a file")
  pick(tab, "Start a new job")
  tab.click("Replace it")
  while_blank()
  open(tab, tab.downloads()[0].body)
}

fn expect_refused(tab: BrowserTab, file: Str) {
  open(tab, file.bytes)
  expect tab.has_text(css(".toast"), "nothing was changed") and tab.is_disabled("Undo")
}

test "a job that's saved to a file opens again" {
  tab = open_tab("/")
  enter(tab, "Job name", "Shed")
  enter(tab, "Length", "5400")
  save_and_reopen(tab, () => { expect chain(tab) == "3600 2440" })
  expect tab.value("Job name") == "Shed" and chain(tab) == "780 1510 1550 890 670 5400 2700"
  tab.click("Undo")
  expect tab.value("Job name") == "New job"
}

test "a file that isn't a job changes nothing" {
  tab = open_tab("/")
  no_spacing = json.encode(example_job()).replace(`"spacing":450`, `"spacing":0`)
  expect_refused(tab, each("hello", `{"name":"Empty","walls":[],"lintels":[]}`, no_spacing[..]))
}

test "a file that lacks a size gets the starting one, or is refused if there's none" {
  tab = open_tab("/")
  saved = json.encode(Job { ..example_job(), name: "Edited" })
  expect_refused(tab, saved.replace(`"length":3000,`, ""))
  open(tab, saved.replace(`"spacing":450,`, "").bytes)
  tab.click(role(:tab, "Bathroom"))
  expect tab.value("Job name") == "Edited" and tab.value("Stud spacing") == "600"
}

test "a saved job that can't be read is reported" {
  tab = open_tab("/")
  tab.store(each(:local, :unsent), "job", "damaged")
  tab.reload()
  expect tab.screen().contains("couldn't be read")
  enter(tab, "Job name", "Shed")
  expect not tab.screen().contains("couldn't be read")
}

test "a job that an earlier version saved is opened, and its edits are kept" {
  tab = open_blank_tab()
  tab.store(:local, "job", json.encode(Job { ..example_job(), name: "Shed" }))
  tab.visit("/")
  enter(tab, "Length", "5400")
  tab.reload()
  expect tab.value("Job name") == "Shed" and tab.value("Length") == "5400"
}

test "loading the example brings back the warning that its sizes are made up" {
  tab = open_tab("/")
  tab.click("Lintel table")
  tab.click("This table and every wall's sizes are from my engineer")
  expect tab.count(css(".notice")) == 0
  pick(tab, "Load the example")
  tab.click("Replace it")
  expect tab.has_text(css(".notice"), "made up")
}

test "a slip in the Job menu doesn't lose the job once the page is closed" {
  tab = open_tab("/")
  enter(tab, "Job name", "Shed")
  pick(tab, "Load the example")
  tab.reload()
  expect tab.value("Job name") == "Shed"
}

test "whatever replaces the builder's job asks first, and takes no for an answer" {
  way = each("Start a new job", "Load the example", "Open a file")
  answer = each("Keep it", "Replace it")
  tab = open_tab("/")
  enter(tab, "Job name", "Shed")
  saved = json.encode(Job { ..example_job(), name: "Filed" })
  if way == "Open a file" { open(tab, saved.bytes) } else { pick(tab, way) }

  expect tab.is_visible("Replace Shed?")
  expect open_tab("/").value("Job name") == "Shed"
  tab.click(answer)
  tab.reload()
  expect (tab.value("Job name") == "Shed") == (answer == "Keep it")
}

// A test can't kill its browser, so this looks in the one area that outlasts that.
test "each edit is saved where a crash can't take it back" {
  tab = open_tab("/")
  enter(tab, "Job name", "Shed")
  expect tab.stored(:unsent, "job") == json.encode(Job { ..example_job(), name: "Shed" })
}

// The example, as the page saved it before it had a timber order or a wall's other face.
const older_job = `{"name":"Older","walls":[{"name":"North","length":6000,"height":2700,"sizes":{"depth":90,"stud":45,"plate":45,"grade":"MGP10","spacing":600,"nogging_spacing":1350,"has_double_top_plate":true,"longest_plate":6000},"sheet_width":1200,"sheet_start":0,"fixtures":[{"name":"A1","left":0,"width":90,"shape":"junction"},{"name":"W1","left":780,"width":1510,"shape":{"window":[2100,1200]}},{"name":"A2","left":3200,"width":70,"shape":"junction"},{"name":"D1","left":3840,"width":890,"shape":{"door":2100}}]},{"name":"Bathroom","length":3000,"height":2700,"sizes":{"depth":70,"stud":35,"plate":35,"grade":"MGP10","spacing":450,"nogging_spacing":1350,"has_double_top_plate":false,"longest_plate":6000},"sheet_width":1200,"sheet_start":0,"fixtures":[{"name":"D1","left":1560,"width":790,"shape":{"door":2100}}]}],"lintels":[{"span":900,"depth":90,"thickness":45,"grade":"MGP10","jambs":1},{"span":1500,"depth":140,"thickness":45,"grade":"MGP10","jambs":1},{"span":1800,"depth":190,"thickness":45,"grade":"MGP10","jambs":2},{"span":2100,"depth":240,"thickness":45,"grade":"LVL","jambs":2}],"are_sizes_confirmed":false}`

fn open_older_job(is_from_file: Bool) -> BrowserTab {
  tab = open_tab("/")
  if is_from_file {
    open(tab, older_job.bytes)
  } else {
    tab.store(:unsent, "job", older_job)
    tab.reload()
  }

  tab
}

test "a job from before the timber order opens with the starting values" {
  tab = open_older_job(is_from_file: each(true, false))
  tab.click("Timber order")
  expect tab.value("Job name") == "Older" and to_buy(tab) == example_order
  expect tab.value("Stock lengths") == "2400, 2700, 3000, 3600, 4200, 4800, 5400, 6000"
  expect tab.value("Saw cut") == "3"
}

test "what's entered for the order outlasts a reload, and goes into a file" {
  tab = open_tab("/")
  tab.click("Timber order")
  enter(tab, "Stock lengths for 190 × 45 MGP10", "1800")
  enter(tab, "Stock lengths", "3000, 6000")
  tab.click(role(:checkbox, "North"))
  enter(tab, "Saw cut", "0")
  if each(true, false) {
    tab.reload()
  } else {
    save_and_reopen(tab, () => { expect tab.value("Saw cut") == "3" })
  }

  tab.click("Timber order")
  expect not tab.is_checked(role(:checkbox, "North"))
    and tab.is_checked(role(:checkbox, "Bathroom"))
  expect tab.value("Saw cut") == "0" and tab.value("Stock lengths") == "3000, 6000"
  expect tab.value("Stock lengths for 190 × 45 MGP10") == "1800"
}

test "a file with a bad stock length or saw cut is refused" {
  more = List.filled_by(13, index => "{700 + index}").join(",")
  (good, bad) = each(
    ("[2400,", "[599,"),
    ("[2400,", "[20001,"),
    ("[2400,", "[{more},2400,"[..]),
    ("[2400,2700,3000,3600,4200,4800,5400,6000]", "[]"),
    (`"saw_cut":3`, `"saw_cut":11`),
  )

  tab = open_tab("/")
  expect_refused(tab, json.encode(example_job()).replace(good, bad))
}

test "a wall's other face outlasts a reload, and goes into a file" {
  tab = open_tab("/")
  enter_other_face(tab, "2900", "3600")
  if each(true, false) {
    tab.reload()
  } else {
    save_and_reopen(tab, () => { expect other_sheets(tab) is none })
  }

  expect other_sheets(tab) == "2900 from 3600"
  tab.click(role(:tab, "Bathroom"))
  expect other_sheets(tab) is none
}

test "a job from before the other face opens with it off on every wall" {
  tab = open_older_job(is_from_file: each(true, false))
  expect tab.value("Job name") == "Older" and other_sheets(tab) is none
  tab.click(role(:tab, "Bathroom"))
  expect other_sheets(tab) is none
}

test "an older job keeps its first face's sheets" {
  tab = open_tab("/")
  open(
    tab,
    older_job.replace(
      `"sheet_width":1200,"sheet_start":0`,
      `"sheet_width":900,"sheet_start":450`,
    ).bytes,
  )
  expect tab.value("Sheet width") == "900" and tab.value("Sheets start at") == "450"
}

fn with_other_sheets(fields: Str) -> Text {
  older_job.replace(`"sheet_start":0`, `"sheet_start":0,"other_sheets":` + fields)
}

test "a file whose other face is out of range is refused" {
  fields = each(
    `{"width":299,"start":0}`,
    `{"width":6001,"start":0}`,
    `{"width":1200,"start":-1}`,
    `{"width":1200,"start":20001}`,
  )

  tab = open_tab("/")
  expect_refused(tab, with_other_sheets(fields))
}

test "one that's at the limits opens, and one that lacks a sheet size gets the starting one" {
  (fields, shown) = each(
    (`{"width":300,"start":20000}`, "300 from 20000"),
    (`{"width":6000}`, "6000 from 0"),
    (`{"start":450}`, "1200 from 450"),
  )

  tab = open_tab("/")
  open(tab, with_other_sheets(fields).bytes)
  expect other_sheets(tab) == shown
}
