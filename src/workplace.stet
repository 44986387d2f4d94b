// What's the same for everyone: the time zone and the holidays.
import calls { Edit }
import tzdata
import server/backend { Staff }
import ./state { State }

export query zone_names(_: Staff) -> List<Text> { tzdata.names() }

export query zone(_: Staff, db: State) -> Text { db.zone }

export mutation set_zone(_: Staff, edit db: State, change: Edit<Text>) -> Text {
  name = change.over(db.zone)
  if tzdata.load(name) is none { fail calls.invalid("Choose a time zone from the list.") }
  db.zone = name
  name
}
