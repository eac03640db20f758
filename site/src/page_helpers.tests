// Steps and questions that several of the page's tests share.
import json
import test_tabs { BrowserTab, css, open_tab }
import ./day { Day }
import ./saved { Saved }

// Opens the page in a browser that has kept this text as its round.
pub fn open_kept(text: Str) -> BrowserTab {
  tab = open_tab("/")
  tab.store(:unsent, "round", text, is_heard: false)
  tab.reload()
  tab
}

// Opens the page on this day, before its first trial.
pub fn open_day(day: Day) -> BrowserTab { open_kept(json.encode(Saved { day })) }

pub fn step(tab: BrowserTab, times: Int) {
  for _ in 0..times { tab.click("Next trial") }
}

pub fn route(tab: BrowserTab) -> List<Text> { tab.texts(css(".on-route .who")) }

pub fn unplaced(tab: BrowserTab) -> List<Text> { tab.texts(css(".off-route .who")) }

pub fn headline(tab: BrowserTab) -> Text { tab.texts(css(".story h2")).join("") }

pub fn detail(tab: BrowserTab) -> Text { tab.texts(css(".story p")).join("") }

// The driving, the waiting, the stops and the time that she's back.
pub fn figures(tab: BrowserTab) -> List<Text> { tab.texts(css(".figures dd")) }

pub fn problem(tab: BrowserTab) -> Text { tab.texts(css("form .alert")).join("") }

// The row of the table of restaurants that has this name.
pub fn entry(tab: BrowserTab, name: Str) -> Text {
  tab.texts(css(".restaurants tbody tr", showing: name)).join("")
}

pub fn reverse_stretch(tab: BrowserTab, from: Str, to: Str) {
  tab.click("Reverse a stretch")
  tab.type("From", from)
  tab.type("To", to)
  tab.click("Try it")
}
