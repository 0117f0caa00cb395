// When the relay's memory counts as full. At 75% of the limit the store refuses all but the
// smallest changes, and tasks are stopped. So whatever could keep adding data is refused well
// before that, which leaves room for signing in, ringing, deciding and revoking.
import serving
import ./protocol { Command }

// Decisions and ended calls pile up too, but each takes a new call. What the other commands add is
// held to a megabyte or so by the quotas.
pub fn has_room_for(command: Command) -> Bool {
  match command {
    :call(_) | :say(_, _) => is_within(50)
    :delegate(_, _, _) => is_within(55)
    else => true
  }
}

fn is_within(percent: Int) -> Bool { not serving.lasts_past(percent, 0) }
