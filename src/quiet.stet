// The hours of each day in which a person is rung only for an urgent call.
import time { TimeOfDay }
import ./now { Now, TimeZone }

// They include `from` and not `until`, and last all day if those are the same. A person who's away
// can name their own time zone, and otherwise it's the stable's.
pub data QuietHours { from: TimeOfDay, until: TimeOfDay, zone: TimeZone? }

// How far a clock has to go forward from one time to show the other.
spec fn ms_forward(from: TimeOfDay, to: TimeOfDay) -> Int {
  (to.ms_since_midnight() - from.ms_since_midnight()).floor_mod(86_400_000)
}

// The person's own clock shows a time within these hours.
pub spec fn QuietHours.are_under_way(self, now: Now) -> Bool {
  clock = if @zone is some(own_zone) { own_zone.local_time(now.moment) } else { now.at_stable }
  ms_forward(@from, @until) == 0 or ms_forward(@from, clock.time) < ms_forward(@from, @until)
}

pub fn QuietHours.apply_at(self, now: Now) -> Bool {
  claim result == @are_under_way(now)

  own_zone = @zone else return @include(now.at_stable.time)
  @include(own_zone.local_time(now.moment).time)
}

fn QuietHours.include(self, time_of_day: TimeOfDay) -> Bool {
  claim result
    == (ms_forward(@from, @until) == 0
      or ms_forward(@from, time_of_day) < ms_forward(@from, @until))

  has_begun = @from.ms_since_midnight() <= time_of_day.ms_since_midnight()
  has_ended = @until.ms_since_midnight() <= time_of_day.ms_since_midnight()
  crosses_midnight = @until.ms_since_midnight() <= @from.ms_since_midnight()
  if crosses_midnight { has_begun or not has_ended } else { has_begun and not has_ended }
}
