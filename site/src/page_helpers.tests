// Steps and questions that several of the page's tests share.
import json
import test_tabs { BrowserTab, css, open_blank_tab, open_tab }
import ./day { Day }
import ./saved { Saved }

// Opens the page in a browser that has kept this text as its round.
pub fn open_kept(text: Str, browser: Str = "tab") -> BrowserTab {
  tab = open_tab("/", browser)
  tab.store(:unsent, "round", text, is_heard: false)
  tab.reload()
  tab
}

// Opens the page on this day, before its first trial.
pub fn open_day(day: Day) -> BrowserTab { open_kept(json.encode(Saved { day })) }

pub fn kept_day(tab: BrowserTab) -> Day {
  json.decode<Saved>(tab.stored(:unsent, "round") else "nothing").day
}

pub fn step(tab: BrowserTab, times: Int) {
  for _ in 0..times { tab.click("Next trial") }
}

pub fn route(tab: BrowserTab) -> List<Text> { tab.texts(css(".on-route .who")) }

pub fn unplaced(tab: BrowserTab) -> List<Text> { tab.texts(css(".off-route .who")) }

pub fn headline(tab: BrowserTab) -> Text { tab.texts(css(".story h2")).join("") }

pub fn detail(tab: BrowserTab) -> Text { tab.texts(css(".story p")).join("") }

// The driving, the waiting, the stops, and the times that she leaves and is back.
pub fn figures(tab: BrowserTab) -> List<Text> { tab.texts(css(".figures dd")) }

pub fn problem(tab: BrowserTab) -> Text { tab.texts(css("form .alert")).join("") }

// The row of the table of restaurants that has this name.
pub fn entry(tab: BrowserTab, name: Str) -> Text {
  tab.texts(css(".restaurants tbody tr", showing: name)).join("")
}

pub fn reverse_stretch(tab: BrowserTab, from: Str, to: Str) {
  tab.click("Reverse a stretch")
  tab.type("From", from)
  tab.type("To", to)
  tab.click("Try it")
}

// Lifts a row by its handle, moves it with these keys, and drops it.
pub fn move_row(tab: BrowserTab, name: Str, keys: [Str]) {
  tab.press_in(css(".timeline li button[aria-label*=\"{name}\"]"), "space")
  for key in keys { tab.press(key) }
  tab.press("space")
}

pub fn choose_file(tab: BrowserTab, name: Str, contents: [u8]) {
  tab.add_file(name, "application/json", contents)
  tab.type(css("input[type=file]"), name)
}

// The toasts, without their buttons.
pub fn notices(tab: BrowserTab) -> List<Text> {
  tab.texts(css(".toast")).map(text => text.replace(" ×", ""))
}

// On the small day, this makes version 4, which visits the Bakery and then the Cafe.
pub fn make_her_version(tab: BrowserTab) {
  tab.click("Skip to result")
  tab.click(css(".versions button", showing: "v1 · 1 stop"))
  move_row(tab, "Cafe", ["left"])
}

pub fn shows_her_version(tab: BrowserTab) -> Bool {
  headline(tab) == "Kept Your trial: Insert Cafe between Bakery and the office"
    and route(tab) == ["Bakery", "Cafe"]
    and tab.texts(css(".versions b")) == ["0 min", "12 min", "24 min", "28 min", "24 min"]
    and tab.is_visible("Print version 4")
}

pub const leave_later = "Leave later to cut waiting"

pub type FieldEdit = fill(field: Text, text: Text) | toggle(box: Text)

pub fn change_field(tab: BrowserTab, change: FieldEdit) {
  match change {
    :fill(field, text) => tab.type(field, text)
    :toggle(box) => tab.click(box)
  }
}

// Opens a form by its button, changes one field, and saves.
pub fn save_edit(tab: BrowserTab, form: Str, change: FieldEdit) {
  tab.click(form)
  change_field(tab, change)
  tab.click("Save")
}

pub fn fill_in(tab: BrowserTab, form: Str, field: Str, text: Str) {
  save_edit(tab, form, :fill(field, text))
}

pub fn toggle_due(tab: BrowserTab, name: Str) {
  save_edit(tab, "Edit {name}", :toggle("Due today"))
}

pub fn toggle_leave_later(tab: BrowserTab) { save_edit(tab, "Your day", :toggle(leave_later)) }

// Every field of the two forms: the button that opens its form, and a change to it.
pub const field_edits: List<(Text, FieldEdit)> = [
  ("Edit Grill", :fill("Name", "Steak House")),
  ("Edit Grill", :fill("Visit (minutes)", "11")),
  ("Edit Grill", :fill("Blocks east", "6")),
  ("Edit Grill", :fill("Blocks north", "7")),
  ("Edit Grill", :fill("Period 1 from", "00:01")),
  ("Edit Grill", :fill("Period 1 until", "23:58")),
  ("Edit Grill", :toggle("Due today")),
  ("Your day", :fill("Leave the office at", "08:01")),
  ("Your day", :fill("Be back by", "16:59")),
  ("Your day", :toggle(leave_later)),
  ("Your day", :fill("Office, blocks east", "1")),
  ("Your day", :fill("Office, blocks north", "1")),
  ("Your day", :fill("Minutes to drive a block", "3")),
]

pub const unreadable =
  "The round that this browser had kept couldn't be read, so this is the sample."

// The ways in which a round can come into the page.
pub type Door = file | kept | earlier_release | other_tab | undo

pub fn open_by(door: Door, text: Str) -> BrowserTab {
  tab = open_blank_tab()
  if door == :earlier_release { tab.store(:local, "round", text) }
  tab.visit("/")
  match door {
    :file => choose_file(tab, "round.json", text)
    :kept => {
      tab.store(:unsent, "round", text, is_heard: false)
      tab.reload()
    }
    :earlier_release => {}
    :other_tab => tab.store(:unsent, "round", text)
    :undo => {
      tab.store(:unsent, "undo", "\{\"past\":[{text}]}")
      tab.click("Undo")
    }
  }

  tab
}
