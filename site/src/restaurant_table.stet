// The day's restaurants, as she entered them.
import fields
import icons { Icon }
import extra/data_table { Query, column }
import widgets/toasts
import ./changes
import ./day { Restaurant, max_restaurants }
import ./due_tag { DueTag }
import ./planner
import ./restaurant_form
import ./rounds { FileButtons }

pub data Entry {
  position: Size,
  name: Text,
  hours: Text,
  minutes: Int,
  east: Int,
  north: Int,
  is_due: Bool,
}

pub Entry is fields.Fields

pub view RestaurantTable() {
  var query = Query { page_size: max_restaurants }
  live entries = List.filled_by(planner.today.restaurants.size, position => entry_at(position))
  live columns = [
    column("name", "Restaurant", cell_class: "wrap"),
    column("hours", "A visit may start", cell_class: "wrap"),
    column("minutes", "Visit (min)"),
    column("east", "East"),
    column("north", "North"),
    data_table.actions_column("Actions", width: 96),
  ]
  live table = data_table.table(
    @entries,
    entry => "{entry.position}",
    @columns,
    @query,
    on.query: @query = value,
  )

  <section class="panel restaurants" tabindex="-1">
    <header><h2>"Restaurants"</h2><FileButtons/></header>
    <data_table.Table
      table={@table}
      label="Restaurants"
      empty="There are none yet. Click the grid to place one."
    >
      view cell(entry, field) {
        if field == "actions" {
          <Actions entry={entry}/>
        } else {
          "{@table.cell_text(entry, field)}"
          if field == "name" and entry.is_due { " "<DueTag/> }
        }
      }
    </data_table.Table>
  </section>
}

fn entry_at(position: Size) -> Entry {
  restaurant = planner.today.restaurants[position]
  Entry {
    position,
    name: restaurant.name,
    hours: restaurant.hours_text(),
    minutes: restaurant.visit_minutes,
    east: restaurant.spot.east,
    north: restaurant.spot.north,
    is_due: restaurant.is_due,
  }
}

fn remove(seen: Restaurant) {
  changes.remove_restaurant(seen) catch _ {
    toasts.show("{seen.name} has been changed in another tab. Look at it again.", kind: :warning)
  }
}

view Actions(entry: Entry) {
  restaurant = planner.today.restaurants.get(entry.position) else return

  <span class="row-actions">
    <button
      class="icon ghost small"
      aria-label="Edit {entry.name}"
      on.click={restaurant_form.open(entry.position)}
    >
      <Icon name={icons.pencil}/>
    </button>
    // Without the key, the next restaurant would inherit this button, and a second press with it.
    <button
      key={entry.name}
      class="icon ghost small"
      aria-label="Remove {entry.name}"
      on.click={remove(restaurant)}
    >
      <Icon name={icons.trash_2}/>
    </button>
  </span>
}
