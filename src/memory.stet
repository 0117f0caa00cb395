// What a full relay refuses. At 75% of the memory limit the store refuses all but the smallest
// changes, and tasks are stopped. So whatever could keep adding data is refused well before that,
// which leaves room for signing in, ringing, deciding and revoking.
import serving
import ./protocol { Command }

// Calls and talk are what usually fills the memory. Delegations could too, but they're refused a
// little later, so that an owner can still name a deputy for the calls that are open.
const max_percent_for_calls = 50
const max_percent_for_delegations = 55

// What there is for a change to be saved in.
pub type Room =
  | reserve   // It may use even the disk and memory that the store holds back.
  | ordinary  // It's saved unless the store itself is full.
  | used_up   // It's refused.

// Ask this before the command runs, so that its own draft isn't counted.
pub fn room_for(command: Command) -> Room {
  match command {
    // Authority can always be taken back.
    :revoke(_, _) | :set_limit(_, _, _) => :reserve

    :call(_) | :say(_, _) => room_within(max_percent_for_calls)
    :delegate(_, _, _) => room_within(max_percent_for_delegations)

    // Decisions and ended calls pile up too, but each takes a new call. The quotas hold the rest to
    // a megabyte or so.
    :decide(_, _, _, _)
      | :hang_up(_)
      | :answer(_)
      | :set_estimate(_, _)
      | :make_urgent(_)
      | :keep(_, _)
      | :take_over(_)
      | :board(_, _)
      | :unboard(_)
      | :set_quiet_hours(_) => :ordinary
  }
}

fn room_within(percent: Int) -> Room {
  if serving.lasts_past(percent, 0) { :used_up } else { :ordinary }
}
