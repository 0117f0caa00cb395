// The time, as the rules are given it. They never read a clock themselves.
import time
import tzdata
import zone { LocalTime }
import server/store

// A zone that exists. It's kept by name, so that it can be saved, or held by a cleanup.
pub type TimeZone { name: Text }
pub TimeZone is store.Row

pub fn TimeZone.named(name: Str) -> TimeZone? {
  if tzdata.load(name) is none { none } else { TimeZone { name } }
}

pub fn TimeZone.local_time(self, moment: Moment) -> LocalTime {
  rules = tzdata.load(@name) else panic("a zone is never dropped from the database")
  rules.to_local(moment)
}

pub data Now {
  moment: Moment,
  at_stable: LocalTime,
  steady: MonotonicTime,  // This times the rings, since it doesn't jump when the clock is set.
}

pub fn Now.read(stable_zone: TimeZone) -> Now {
  claim result.at_stable == stable_zone.local_time(result.moment)

  moment = Clock.now()
  Now { moment, at_stable: stable_zone.local_time(moment), steady: Clock.monotonic() }
}

pub fn Now.today(self) -> time.Date { @at_stable.date }

// The steady clock stops after 18,000 years, and a ring that began then would be over at once. The
// prover allows for that, so a claim that a ring goes on has to rule it out.
pub spec fn Now.has_time_for_a_ring(self) -> Bool { @steady < @steady + 30s }
