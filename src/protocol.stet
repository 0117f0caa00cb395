// Parses a line into a request. README.md lists the commands.
import ./refusal { Refusal }
import ./values { Name }

pub type Request = query(Query) | command(Command)

pub type Query = | horses

pub type Command = board(horse: Name, owner: Name) | unboard(horse: Name)

// The name that has to be in the people file, so that nothing is given to a misspelled one.
pub fn Command.beneficiary(self) -> Name? {
  if self is :board(_, owner) { owner } else { none }
}

// Returns the token from a connection's first line.
pub fn parse_hello(line: [u8]) -> Text? {
  ["HELLO", token] = (try line.utf8()).words().list() else return none
  token
}

pub fn parse(line: [u8]) -> Request {
  text = line.utf8() else fail Refusal.unknown
  match text.words().list()[..] {
    ["BOARD", horse, owner] => :command(:board(parse_name(horse), parse_name(owner)))
    ["UNBOARD", horse] => :command(:unboard(parse_name(horse)))
    ["HORSES"] => :query(:horses)
    [verb, ..] if is_verb(verb) => fail Refusal.usage
    else => fail Refusal.unknown
  }
}

fn is_verb(word: Str) -> Bool { word is "HELLO" | "BOARD" | "UNBOARD" | "HORSES" }

fn parse_name(word: Str) -> Name { Name.of(word) else fail Refusal.usage }
