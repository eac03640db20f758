import ./day { Restaurant }
import ./helpers { noon_day }

test "a round that the form would refuse still opens from storage, but not from a file" {
  var day = noon_day()
  cafe = day.restaurants[2]
  day.restaurants[2] = each(
    Restaurant { ..cafe, name: "grill" },
    Restaurant { ..cafe, name: " " },
    Restaurant { ..cafe, hours: [] },
  )
  text = json.encode(Saved { day })
  expect from_storage(text) == Saved { day }
  expect from_file(text) fails
}
