import json
import ./helpers { kitchen, rectangle }
import ./reading
import ./saved { Saved }

fn diner() -> Draft { Draft { name: "Diner", east: 9, north: 4 } }

fn with_hours(from: Str, until: Str) -> Draft {
  Draft { ..diner(), hours: [PeriodDraft { from, until }] }
}

fn reason_refused(draft: Draft) -> Text? {
  _ = draft.applied_to(rectangle()) catch problem { return problem.message }
  none
}

test "a restaurant needs a corner that isn't the office's, and some hours" {
  expect reason_refused(Draft { ..diner(), east: 2, north: 2 })
    == "The office is on that corner. Use the next one."
  expect reason_refused(Draft { ..diner(), north: none }) == "Say where it is on the grid."
  expect reason_refused(Draft { ..diner(), hours: [] }) == "Say when the kitchen can receive you."
  expect reason_refused(with_hours("", "10:00")) == "Fill in both ends of each period."
}

test "the advice on hours that cross midnight keeps their morning" {
  advice = reason_refused(with_hours("22:00", "10:00")) else ""
  expect advice.ends_with("end it at 23:59, and add another from 00:00.")
}

test "a period is saved as it was typed, even one of a single minute" {
  (from, until) = each(("00:00", "23:59"), ("09:07", "09:07"))
  expect with_hours(from, until).applied_to(rectangle()).restaurants[3]
    == kitchen("Diner", 9, 4, hours: "{from}-{until}", visit_minutes: 30)
}

test "the thirtieth restaurant goes in, and can still be changed" {
  others = List.filled_by(29, i => kitchen("Kitchen {i}", i % 20, i / 20))
  full = diner().applied_to(Day { restaurants: others })
  renamed = Draft { ..diner(), replaces: full.restaurants[29], name: "Deli" }.applied_to(full)
  expect renamed.restaurants.size == 30 and renamed.restaurants[29].name == "Deli"
  expect reading.from_file(json.encode(Saved { day: full })).day == full
}
