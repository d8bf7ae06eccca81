// The shop as everyone sees it, and the maker's settings.
import calls { Edit }
import text_search
import time { Date }
import tzdata
import server/backend { Now, Staff, User }
import ../share/money { Currency }
import ../share/shop_settings { Settings }
import ../share/sizes { Sizes, largest }
import ./access
import ./state { State }

pub data Shop {
  name: Text,
  welcome: Text,
  currency: Currency,
  sizes: Sizes,
  time_zone: Text,
  today: Date,
}

export query front(_user: User?, db: State, now: Now) -> Shop by anyone {
  Settings { name, welcome, currency, sizes, time_zone, .. } = db.settings
  Shop { name, welcome, currency, sizes, time_zone: time_zone else "UTC", today: db.today(now) }
}

export query settings(staff: Staff, db: State) -> Settings { access.settings(db, staff) }

// allow(mass-assignment): The maker may set every field.
export mutation save_settings(staff: Staff, edit db: State, change: Edit<Settings>) -> Settings {
  wanted = change.over(access.settings(db, staff))
  if wanted.time_zone is some(name) and tzdata.load(name) is none {
    fail calls.invalid("Choose a time zone from the list.", field: "time_zone")
  }

  if wanted.currency != db.settings.currency and db.boxes.size() > 0 {
    fail calls.invalid(
      "The currency can't change now that there are boxes in it.",
      field: "currency",
    )
  }

  if wanted.currency != db.settings.currency and db.ledgers.size() > 0 {
    fail calls.invalid(
      "The currency can't change now that money has been recorded in it.",
      field: "currency",
    )
  }

  check_room_for_stock(db, wanted.sizes)
  db.settings = wanted
  db.settings
}

fn check_room_for_stock(db: State, sizes: Sizes) {
  for (_, cutting) in access.cuttings_on_sale(db) {
    if cutting.details.space > largest(sizes).capacity {
      fail calls.invalid(
        "{cutting.details.name} is on sale, and wouldn't fit in any of these sizes. Take it off sale first, or make the largest size hold {cutting.details.space}."
      )
    }
  }
}

export query time_zones(_staff: Staff, typed: Text) -> List<Text> {
  var names = tzdata.names().filter(name => text_search.contains(name, typed.replace(" ", "_")))
  names.truncate(30)
  names
}
