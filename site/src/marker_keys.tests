// Whether an arrow key goes to a marker on the map, or steps through the trials.
import test_tabs { BrowserTab, css }
import ./app
import ./helpers { noon_day }
import ./map_layout { x_of, y_of }
import ./page_helpers { entry, headline, open_day }

with test_tabs

const grill = "Grill, 5 east and 6 north"

fn open_noon_result() -> BrowserTab {
  tab = open_day(noon_day())
  tab.click("Skip to result")
  tab
}

fn tab_to(tab: BrowserTab, marker: Str) {
  for _ in 0..40 {
    if tab.is_focused(marker) { return }
    tab.press("tab")
  }

  panic("Tab never reaches it.")
}

fn drag(tab: BrowserTab, marker: Str, east: Int, north: Int) {
  tab.hover(marker)
  tab.pointer_down()
  tab.point_at(css(".map"), F64(x_of(east)), F64(y_of(north)))
  tab.pointer_up()
}

test "after a click on a marker, the left arrow shows the previous trial" {
  tab = open_noon_result()
  tab.click(grill)
  if each(false, true) { tab.click("Cancel") } else { tab.press("escape") }
  tab.press("left")
  expect entry(tab, "Grill").ends_with("30 5 6") and tab.texts(css(".tally b")) == ["Trial 4"]
  expect headline(tab) == "Kept Insert Cafe between Grill and the office"
}

test "so it does after a drag" {
  tab = open_noon_result()
  drag(tab, grill, 8, 6)
  expect tab.texts(css(".tally b")) == ["4 trials"]
  tab.press("left")
  expect entry(tab, "Grill").ends_with("30 8 6") and tab.texts(css(".tally b")) == ["Trial 4"]
}

test "a marker that she has reached by Tab takes a plain arrow, and leaves a shortcut alone" {
  tab = open_day(noon_day())
  tab_to(tab, grill)
  tab.press("shift+right")
  expect entry(tab, "Grill").ends_with("30 5 6")
  expect headline(tab) == "Kept Drive to Bakery and back"
  tab.press("left")
  expect entry(tab, "Grill").ends_with("30 4 6")
}
