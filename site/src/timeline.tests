import test_tabs { BrowserTab, css, open_tab }
import ./day { Day }
import ./helpers { at, kitchen, rectangle }
import ./page_helpers { detail, figures, headline, move_row, open_day, route, step, unplaced }
import ./sample { sample_day }

with test_tabs

fn style_of(tab: BrowserTab, selector: Str) -> Text? { tab.attribute(css(selector), "style") }

test "a failed trial draws its arrivals against the permitted hours" {
  tab = open_tab("/")
  step(tab, 4)
  expect tab.texts(css(".on-route .lane, .lane.return")) == [
    "1 Rosa's Tacos 08:16 waits 14 min",
    "2 Dawn Donuts 09:02 47 min late",
    "3 Golden Wok 09:40",
    "4 Noodle Bar 10:18",
    "Back at the office 10:57",
  ]

  // The axis runs from 08:00 to 18:00, so six minutes are 1%.
  tacos = ".on-route li:first-child"
  expect style_of(tab, "{tacos} .permitted:first-child") == "left: 5%; right: 70%;"
  expect style_of(tab, "{tacos} .permitted:nth-child(2)") == "left: 60%; right: 20%;"
  expect style_of(tab, "{tacos} .drive") == "left: 0%; right: 97.33%;"
  expect style_of(tab, "{tacos} .arrival") == "left: 2.67%;"
  expect style_of(tab, "{tacos} .wait") == "left: 2.67%; right: 95%;"
  expect style_of(tab, "{tacos} .visit") == "left: 5%; right: 90.83%;"
  expect style_of(tab, ".late .overdue") == "left: 2.5%; right: 89.67%;"
  expect style_of(tab, ".return .drive") == "left: 28%; right: 70.5%;"
  expect style_of(tab, ".return .permitted") == "left: 0%; right: 10%;"
}

// The first trial goes to the Bakery, which she reaches at 08:06, and has her back at 08:22.
test "the last permitted minute isn't drawn as late, for a visit or for her return" {
  tab = open_day(Day { ..rectangle(bakery: "08:00-08:06"), back_by: at("08:22") })
  step(tab, 1)
  expect tab.texts(css(".on-route .lane, .lane.return"))
    == ["1 Bakery 08:06", "Back at the office 08:22"]
  expect tab.count(css(".late, .overdue")) == 0
}

test "a visit or a return that's one minute over is drawn as late" {
  tab = open_day(Day { ..rectangle(bakery: "08:00-08:05 06:00-07:00"), back_by: at("08:21") })
  step(tab, 1)
  expect tab.texts(css(".lane.late"))
    == ["1 Bakery 08:06 1 min late", "Back at the office 08:22 1 min late"]

  // The axis runs from 08:00 to 09:00.
  expect style_of(tab, ".on-route .overdue") == "left: 8.33%; right: 90%;"
  expect style_of(tab, ".return .overdue") == "left: 35%; right: 63.33%;"
}

test "the axis stretches to a late return, and hours that overhang it are cut at its edge" {
  tab = open_day(Day {
    ..rectangle(bakery: "05:00-06:00 07:00-08:03 12:00-14:00"),
    back_by: at("09:00"),
  })

  step(tab, 1)

  // She's back at 12:16, so the axis runs from 08:00 to 13:00, and three minutes are 1%.
  expect tab.texts(css(".ticks .track span")) == ["08:00", "09:00", "10:00", "11:00", "12:00"]
  expect style_of(tab, ".ticks .track span:last-child") == "left: 80%;"
  expect style_of(tab, ".return .arrival") == "left: 85.33%;"
  expect tab.count(css(".on-route .permitted")) == 2
  expect style_of(tab, ".on-route .permitted:first-child") == "left: 0%; right: 99%;"
  expect style_of(tab, ".on-route .permitted:nth-child(2)") == "left: 80%; right: 0%;"
}

test "every step lists every restaurant once" {
  set_time_limit(120s)
  tab = open_tab("/")
  names = sample_day.restaurants.map(restaurant => restaurant.name).sorted()
  while tab.is_enabled("Next trial") {
    step(tab, 1)
    expect (route(tab) + unplaced(tab)).sorted() == names
  }

  expect unplaced(tab) == ["Early Bird Bakery"] and tab.count(css(".lane.late")) == 0
}

test "she moves a visit herself, and it's judged like any other trial" {
  tab = open_tab("/")
  tab.click("Skip to result")
  tab.drag(css(".who", text: "Golden Wok"), css(".who", text: "Dawn Donuts"))
  expect headline(tab)
    == "Rejected Your trial: Move Golden Wok to between the office and Dawn Donuts"
  expect tab.texts(css(".lane.late")) == ["2 Dawn Donuts 08:46 31 min late"]
  expect tab.is_visible("Print version 14")
}

test "she places a restaurant herself, but leaving one out is no improvement" {
  tab = open_tab("/")
  move_row(tab, "Early Bird Bakery", ["left"])
  expect headline(tab) == "Kept Your trial: Drive to Early Bird Bakery and back"
  move_row(tab, "Early Bird Bakery", ["right"])
  expect headline(tab) == "Rejected Your trial: Leave out Early Bird Bakery"
  expect detail(tab)
    == "This would save 50 min of driving, but it makes fewer stops than version 1."
  tab.click("Skip to result")
  expect route(tab).has("Early Bird Bakery")
}

test "a restaurant goes in where she drops it, and she's told if that ends up worse" {
  tab = open_tab("/")
  tab.click("Skip to result")
  tab.click("Version 1: 1 stop, 18 min of driving")
  move_row(tab, "Early Bird Bakery", ["left", "down"])
  expect route(tab) == ["Noodle Bar", "Early Bird Bakery"]
  tab.click("Skip to result")
  expect detail(tab).ends_with("Version 14 is better.")

  // The result is told of the version that's showing, and not of the better one.
  expect headline(tab) == "Result Version 25 makes 11 stops in 202 min of driving"
  expect unplaced(tab) == ["Curry Leaf"] and detail(tab).contains("Curry Leaf doesn't fit")
}

test "she builds on a rejected trial, and has to beat the version that she began from" {
  tab = open_day(rectangle())
  tab.click("Skip to result")
  tab.click("Version 2: 2 stops, 24 min of driving")
  move_row(tab, "Bakery", ["right"])
  expect route(tab) == ["Grill"]
  expect detail(tab) == "This would save 4 min of driving, but it makes fewer stops than version 2."
  move_row(tab, "Cafe", ["left"])
  expect unplaced(tab) == ["Bakery"] and tab.is_visible("Print version 2")
  expect detail(tab)
    == "This would take just as much driving. It keeps the hours, but only a strictly shorter order replaces version 2."
  move_row(tab, "Bakery", ["left"])
  expect route(tab) == ["Bakery", "Grill", "Cafe"]
  expect tab.attribute("Version 4: 3 stops, 28 min of driving", "data-tip")
    == "From version 2: Insert Bakery between the office and Grill"
}

test "a visit that she moves by several places lands where she drops it" {
  tab = open_day(rectangle())
  tab.click("Skip to result")
  move_row(tab, "Cafe", ["down", "down"])
  expect route(tab) == ["Grill", "Bakery", "Cafe"] and figures(tab)[0] == "36 min"
  move_row(tab, "Cafe", ["up", "up"])
  expect route(tab) == ["Cafe", "Grill", "Bakery"] and headline(tab).starts_with("Rejected")
}

test "every row's bars line up with the hours above them" {
  tab = open_tab("/")
  step(tab, 4)
  tracks = tab.bounding_boxes(css(".track"))
  expect tracks.size == 14 and tracks[0].width > 300.0
  expect tracks.all(track => track.x == tracks[0].x and track.width == tracks[0].width)
}

test "two branches of one chain can be told apart by their streets" {
  tab = open_day(Day {
    restaurants: [
      kitchen("Golden Dragon, High Street", 1, 1),
      kitchen("Golden Dragon, Mill Street", 9, 1),
    ],
  })

  expect unplaced(tab).size == 2 and not tab.overflows_horizontally(css(".who"))
}
