// All that the relay knows.
import server/saved_state
import server/store
import ./books { Book }
import ./calls { Call }
import ./now { Now }
import ./phones { Phones }
import ./quiet { QuietHours }
import ./refusal { Refusal }
import ./values { Name, Presence }

pub data Horse { owner: Name }

pub data State {
  horses: store.Table<Name, Horse> = store.Table(),
  books: store.Table<Name, Book> = store.Table(),
  quiet_hours: store.Table<Name, QuietHours> = store.Table(),
  last_call_id: Int = 0,

  // These end with their connections, so they aren't saved. They're here so that an approval and
  // the news of it are one change.
  calls: store.Table<Int, Call, store.Unsaved> = store.Table(),
  phones: Phones = Phones(),
}

pub State is store.Tables

pub const database = saved_state.Database<State>.new()

pub State is saved_state.Stored {
  fn rules(_before: State, _after: State, edit _tx: saved_state.Tx) {}
}

pub fn State.owner_of(self, horse: Name) -> Name {
  @horses.get(horse)?.owner else fail Refusal.no_horse
}

pub fn State.book_of(self, owner: Name) -> Book { @books.get(owner) else Book(owner) }

pub fn State.presence(self, person: Name, now: Now) -> Presence {
  if not @phones.is_connected(person) { return :away }
  if @quiet_hours.get(person) is some(hours) and hours.apply_at(now) { :quiet } else { :ready }
}

pub fn State.call(self, id: Int) -> Call { @calls.get(id) else fail Refusal.no_call }

// Returns them with their ids, oldest first.
pub fn State.calls_where(self, matches: fn(Call) -> Bool) -> List<(Int, Call)> {
  var found = List<(Int, Call)>()
  for row in @calls.all() {
    if matches(row.value()) { found.push((row.key(), row.value())) }
  }

  found
}
