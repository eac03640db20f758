import test_tabs { BrowserTab, css, open_tab }
import ./page_helpers { route, step, unplaced }
import ./sample { sample_day }

with test_tabs

fn style_of(tab: BrowserTab, selector: Str) -> Text? { tab.attribute(css(selector), "style") }

test "a failed trial draws its arrivals against the permitted hours" {
  tab = open_tab("/")
  step(tab, 4)
  expect tab.texts(css(".on-route .lane, .lane.return")) == [
    "1 Rosa's Tacos 08:16 waits 14 min",
    "2 Dawn Donuts 09:02 47 min late",
    "3 Golden Wok 09:40",
    "4 Noodle Bar 10:18",
    "Back at the office 10:57",
  ]

  // The axis runs from 08:00 to 18:00, so six minutes are 1%.
  tacos = ".on-route li:first-child"
  expect style_of(tab, "{tacos} .permitted:first-child") == "left: 5%; right: 70%;"
  expect style_of(tab, "{tacos} .permitted:nth-child(2)") == "left: 60%; right: 20%;"
  expect style_of(tab, "{tacos} .drive") == "left: 0%; right: 97.33%;"
  expect style_of(tab, "{tacos} .arrival") == "left: 2.67%;"
  expect style_of(tab, "{tacos} .wait") == "left: 2.67%; right: 95%;"
  expect style_of(tab, "{tacos} .visit") == "left: 5%; right: 90.83%;"
  expect style_of(tab, ".late .overdue") == "left: 2.5%; right: 89.67%;"
}

test "every step lists every restaurant once" {
  set_time_limit(120s)
  tab = open_tab("/")
  names = sample_day.restaurants.map(restaurant => restaurant.name).sorted()
  while tab.is_enabled("Next trial") {
    step(tab, 1)
    expect (route(tab) + unplaced(tab)).sorted() == names
  }

  expect unplaced(tab) == ["Early Bird Bakery"] and tab.count(css(".lane.late")) == 0
}
