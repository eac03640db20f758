import test_tabs { BrowserTab, css, open_tab }
import ./helpers { kitchen }
import ./page_helpers { figures, headline, unplaced }

with test_tabs

fn choose_file(tab: BrowserTab, name: Str, contents: [u8]) {
  tab.add_file(name, "application/json", contents)
  tab.type(css("input[type=file]"), name)
}

test "she starts from an empty grid, and goes back to the sample" {
  tab = open_tab("/")
  tab.click("New round")
  expect headline(tab) == "Start No restaurants yet"
  expect tab.is_disabled("Play") and tab.is_disabled("Print version 0")
  tab.click("Add restaurant")
  tab.type("Name", "Pho 88")
  tab.click("Save")
  tab.click("Skip to result")
  expect figures(tab) == ["34 min", "43 min", "1 of 1", "09:47"]
  tab.click("Load the sample")
  expect unplaced(tab).size == 12
}

test "a downloaded round opens in another browser, at the same version" {
  tab = open_tab("/")
  tab.click("Skip to result")
  tab.click("Version 12: 11 stops, 151 min of driving")
  tab.click("Download")
  other = open_tab("/", browser: "phone")
  other.click("New round")
  choose_file(other, "monday.json", tab.downloads()[0].body)
  expect other.texts(css("main")) == tab.texts(css("main"))
}

test "a file that isn't a proper round is turned down" {
  tab = open_tab("/")
  choose_file(tab, "notes.json", "[1, 2]")
  expect tab.has_text(css(".toast"), "It isn't a round from this page.")
  twins = Saved { day: Day { restaurants: [kitchen("Cafe", 1, 1), kitchen("Cafe", 2, 2)] } }
  choose_file(tab, "twins.json", json.encode(twins))
  expect tab.has_text(css(".toast"), "Cafe is already on this round.")
  expect unplaced(tab).size == 12
}
