// Parses a line into a request. README.md lists the commands.
import time
import ./calls { Question }
import ./delegations { Terms }
import ./now { TimeZone }
import ./quiet { QuietHours }
import ./refusal { Refusal }
import ./state { Verdict }
import ./values { Amount, Matter, Minutes, Money, Name, Speech }

pub type Request = query(Query) | command(Command)

pub type Query =
  | horses
  | calls
  | delegations(owner: Name)
  | who(horse: Name, matter: Matter, amount: Amount)
  | decisions(owner: Name, before: Int?)

pub type Command =
  | board(horse: Name, owner: Name)
  | unboard(horse: Name)
  | delegate(owner: Name, deputy: Name, terms: Terms)
  | revoke(owner: Name, id: Int)
  | set_limit(owner: Name, id: Int, limit: Amount)
  | set_quiet_hours(QuietHours?)
  | call(Question)
  | answer(id: Int)
  | hang_up(id: Int)
  | say(id: Int, words: Speech)
  | set_estimate(id: Int, estimate: Amount)
  | make_urgent(id: Int)
  | keep(id: Int, minutes: Minutes)
  | take_over(id: Int)
  | decide(id: Int, verdict: Verdict, amount: Amount, words: Speech?)

// The name that has to be in the people file, so that nothing is given to a misspelled one.
pub fn Command.beneficiary(self) -> Name? {
  if self is :board(_, name) | :delegate(_, name, _) { name } else { none }
}

// Returns the token from a connection's first line.
pub fn parse_hello(line: [u8]) -> Text? {
  ["HELLO", token] = (try line.utf8()).words().list() else return none
  token
}

pub fn parse(line: [u8]) -> Request {
  text = line.utf8() else fail Refusal.unknown
  match text.words().list()[..] {
    ["BOARD", horse, owner] => :command(:board(parse_name(horse), parse_name(owner)))
    ["UNBOARD", horse] => :command(:unboard(parse_name(horse)))
    ["HORSES"] => :query(:horses)
    ["DELEGATE", owner, deputy, matters, limit, first_day, last_day] => {
      terms = Terms {
        matters: parse_matters(matters),
        limit: parse_amount(limit),
        first_day: parse_date(first_day),
        last_day: parse_date(last_day),
      }

      :command(:delegate(parse_name(owner), parse_name(deputy), terms))
    }
    ["REVOKE", owner, id] => :command(:revoke(parse_name(owner), parse_id(id)))
    ["LIMIT", owner, id, limit] =>
      :command(:set_limit(parse_name(owner), parse_id(id), parse_amount(limit)))
    ["DELEGATIONS", owner] => :query(:delegations(parse_name(owner)))
    ["QUIET", "off"] => :command(:set_quiet_hours(none))
    ["QUIET", from, until] => :command(:set_quiet_hours(parse_hours(from, until, none)))
    ["QUIET", from, until, zone] =>
      :command(:set_quiet_hours(parse_hours(from, until, parse_zone(zone))))
    ["WHO", horse, matter, amount] =>
      :query(:who(parse_name(horse), parse_matter(matter), parse_amount(amount)))
    ["CALL", horse, matter, estimate, urgency, _, ..] => :command(:call(Question {
      horse: parse_name(horse),
      matter: parse_matter(matter),
      estimate: parse_amount(estimate),
      is_urgent: parse_urgency(urgency),
      reason: parse_speech(text, skip: 5),
    }))
    ["ANSWER", id] => :command(:answer(parse_id(id)))
    ["HANGUP", id] => :command(:hang_up(parse_id(id)))
    ["SAY", id, _, ..] => :command(:say(parse_id(id), parse_speech(text, skip: 2)))
    ["ESTIMATE", id, estimate] => :command(:set_estimate(parse_id(id), parse_amount(estimate)))
    ["URGENT", id] => :command(:make_urgent(parse_id(id)))
    ["KEEP", id, minutes] => :command(:keep(parse_id(id), parse_minutes(minutes)))
    ["TAKE", id] => :command(:take_over(parse_id(id)))
    ["CALLS"] => :query(:calls)
    ["APPROVE", id, amount, ..] =>
      :command(:decide(parse_id(id), :approved, parse_amount(amount), parse_note(text)))
    ["DENY", id, amount, ..] =>
      :command(:decide(parse_id(id), :denied, parse_amount(amount), parse_note(text)))
    ["DECISIONS", owner] => :query(:decisions(parse_name(owner), none))
    ["DECISIONS", owner, before] => :query(:decisions(parse_name(owner), parse_id(before)))
    [verb, ..] if is_verb(verb) => fail Refusal.usage
    else => fail Refusal.unknown
  }
}

fn is_verb(word: Str) -> Bool {
  word is "HELLO" | "BOARD" | "UNBOARD" | "HORSES" | "DELEGATE" | "REVOKE" | "DELEGATIONS" | "QUIET"
    | "WHO" | "CALL" | "ANSWER" | "HANGUP" | "SAY" | "APPROVE" | "DENY" | "DECISIONS" | "ESTIMATE"
    | "URGENT" | "KEEP" | "TAKE" | "CALLS" | "LIMIT"
}

fn parse_name(word: Str) -> Name { Name.of(word) else fail Refusal.usage }
fn parse_id(word: Str) -> Int { word.parse_digits(10) else fail Refusal.usage }
fn parse_date(word: Str) -> time.Date { time.Date.read(word) else fail Refusal.usage }
fn parse_matter(word: Str) -> Matter { Matter.from_name(word) else fail Refusal.usage }

fn parse_minutes(word: Str) -> Minutes {
  number = word.parse_digits(10) else fail Refusal.usage
  Minutes.of(number) else fail Refusal.usage
}

fn parse_matters(word: Str) -> List<Matter> {
  if word == "all" { return copy Matter.all[..] }
  var matters = List<Matter>()
  for name in word.split(',') { matters.push_unique(parse_matter(name)) }
  matters
}

fn parse_urgency(word: Str) -> Bool {
  match word {
    "urgent" => true
    "routine" => false
    else => fail Refusal.usage
  }
}

// Reads the rest of the line, after `skip` words.
fn parse_speech(line: Str, skip: Size) -> Speech {
  Speech.of(line.words().list()[skip..].join(" ")) else fail Refusal.usage
}

// Reads any words that follow a decision's amount.
fn parse_note(line: Str) -> Speech? {
  if line.words().count() > 3 { parse_speech(line, skip: 3) } else { none }
}

fn parse_hours(from: Str, until: Str, zone: TimeZone?) -> QuietHours {
  QuietHours { from: parse_time(from), until: parse_time(until), zone }
}

fn parse_zone(word: Str) -> TimeZone { TimeZone.named(word) else fail Refusal.usage }
fn parse_time(word: Str) -> time.TimeOfDay { time.TimeOfDay.read(word) else fail Refusal.usage }

// Money.read alone would also accept "1e3", and "1.500", by which some people mean 1,500.
fn parse_amount(word: Str) -> Amount {
  (whole, fraction) = word.cut('.')
  cents = fraction else "00"
  if not (is_digits(whole) and is_digits(cents) and cents.size <= 2) { fail Refusal.usage }
  money = Money.read(word) else fail Refusal.usage
  Amount.of(money) else fail Refusal.usage
}

fn is_digits(word: Str) -> Bool { not word.is_empty() and word.bytes.all(c => c.is_digit()) }
