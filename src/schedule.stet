// When a route's truck leaves.
import time { Date, TimeOfDay }
import tzdata
import zone { LocalTime, Zone }

pub type ZoneName = Text where tzdata.load(it) is not none, "must be a zone, such as Europe/London"

// Returns the first daily departure that's later than `after`.
pub fn next_departure(daily_at: TimeOfDay, zone_name: ZoneName, after: Moment) -> Moment {
  claim result > after

  local = tzdata.load(zone_name) else panic("a ZoneName names a zone")

  // Begin with yesterday, whose truck leaves today if the clocks skipped the end of that day.
  var date = days_on(local.to_local(after).date, -1)
  loop {
    departure = departure_on(date, daily_at, local)
    if departure > after { return departure }
    date = days_on(date, 1)
  }
}

fn days_on(date: Date, days: Int) -> Date {
  date.plus_days(days) else panic("the year is 0 to 9999")
}

// A truck leaves once a day, even when the clocks show its time twice or skip it.
fn departure_on(date: Date, daily_at: TimeOfDay, local: Zone) -> Moment {
  match local.to_moment(LocalTime { date, time: daily_at }) {
    :unique(moment) => moment
    :ambiguous(first, _) => first
    :skipped(_, later) => later
  }
}
