// Parses a line into a request. README.md lists the commands.
import time
import tzdata
import ./delegations { Terms }
import ./quiet { QuietHours }
import ./refusal { Refusal }
import ./values { Amount, Matter, Money, Name }

pub type Request = query(Query) | command(Command)

pub type Query =
  | horses
  | delegations(owner: Name)
  | who(horse: Name, matter: Matter, amount: Amount)

pub type Command =
  | board(horse: Name, owner: Name)
  | unboard(horse: Name)
  | delegate(owner: Name, deputy: Name, terms: Terms)
  | revoke(owner: Name, id: Int)
  | set_quiet_hours(QuietHours?)

// The name that has to be in the people file, so that nothing is given to a misspelled one.
pub fn Command.beneficiary(self) -> Name? {
  if self is :board(_, name) | :delegate(_, name, _) { name } else { none }
}

// Returns the token from a connection's first line.
pub fn parse_hello(line: [u8]) -> Text? {
  ["HELLO", token] = (try line.utf8()).words().list() else return none
  token
}

pub fn parse(line: [u8]) -> Request {
  text = line.utf8() else fail Refusal.unknown
  match text.words().list()[..] {
    ["BOARD", horse, owner] => :command(:board(parse_name(horse), parse_name(owner)))
    ["UNBOARD", horse] => :command(:unboard(parse_name(horse)))
    ["HORSES"] => :query(:horses)
    ["DELEGATE", owner, deputy, matters, limit, first_day, last_day] => {
      terms = Terms {
        matters: parse_matters(matters),
        limit: parse_amount(limit),
        first_day: parse_date(first_day),
        last_day: parse_date(last_day),
      }

      :command(:delegate(parse_name(owner), parse_name(deputy), terms))
    }
    ["REVOKE", owner, id] => :command(:revoke(parse_name(owner), parse_id(id)))
    ["DELEGATIONS", owner] => :query(:delegations(parse_name(owner)))
    ["QUIET", "off"] => :command(:set_quiet_hours(none))
    ["QUIET", from, until] => :command(:set_quiet_hours(parse_hours(from, until, none)))
    ["QUIET", from, until, zone] => :command(:set_quiet_hours(parse_hours(from, until, zone)))
    ["WHO", horse, matter, amount] =>
      :query(:who(parse_name(horse), parse_matter(matter), parse_amount(amount)))
    [verb, ..] if is_verb(verb) => fail Refusal.usage
    else => fail Refusal.unknown
  }
}

fn is_verb(word: Str) -> Bool {
  word is "HELLO" | "BOARD" | "UNBOARD" | "HORSES" | "DELEGATE" | "REVOKE" | "DELEGATIONS" | "QUIET"
    | "WHO"
}

fn parse_name(word: Str) -> Name { Name.of(word) else fail Refusal.usage }
fn parse_id(word: Str) -> Int { word.parse_digits(10) else fail Refusal.usage }
fn parse_date(word: Str) -> time.Date { time.Date.read(word) else fail Refusal.usage }
fn parse_matter(word: Str) -> Matter { Matter.from_name(word) else fail Refusal.usage }

fn parse_matters(word: Str) -> List<Matter> {
  if word == "all" { return copy Matter.all[..] }
  var matters = List<Matter>()
  for name in word.split(',') { matters.push_unique(parse_matter(name)) }
  matters
}

fn parse_hours(from: Str, until: Str, zone: Text?) -> QuietHours {
  if zone is some(name) and tzdata.load(name) is none { fail Refusal.usage }
  QuietHours { from: parse_time(from), until: parse_time(until), zone }
}

fn parse_time(word: Str) -> time.TimeOfDay { time.TimeOfDay.read(word) else fail Refusal.usage }

// Money.read alone would also accept "1e3", and "1.500", by which some people mean 1,500.
fn parse_amount(word: Str) -> Amount {
  (whole, fraction) = word.cut('.')
  cents = fraction else "00"
  if not (is_digits(whole) and is_digits(cents) and cents.size <= 2) { fail Refusal.usage }
  money = Money.read(word) else fail Refusal.usage
  Amount.of(money) else fail Refusal.usage
}

fn is_digits(word: Str) -> Bool { not word.is_empty() and word.bytes.all(c => c.is_digit()) }
