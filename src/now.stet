// The time, as the rules are given it. They never read a clock themselves.
import time
import zone { Zone }

pub data Now {
  moment: Moment,
  at_stable: zone.LocalTime,
  steady: MonotonicTime,  // This times the rings, since it doesn't jump when the clock is set.
}

pub fn Now.read(stable_zone: Zone) -> Now {
  moment = Clock.now()
  Now { moment, at_stable: stable_zone.to_local(moment), steady: Clock.monotonic() }
}

pub fn Now.today(self) -> time.Date { @at_stable.date }
