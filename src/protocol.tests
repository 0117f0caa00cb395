test "an amount is plain digits, with two places at most" {
  expect parse_amount("0") == 0
  expect parse_amount("12.5") == 12.50
  expect parse_amount("1000000000.00") == 1_000_000_000

  wrong = each(
    "",
    "-1",
    "+1",
    ".5",
    "5.",
    "1.500",
    "1,500",
    "1e3",
    "1000000000.01",
    "99999999999999999999",
  )
  expect parse_amount(wrong) fails :usage
}

test "a call is kept for 1 to 4,320 whole minutes" {
  expect parse_minutes("1") == 1 and parse_minutes("4320") == 4_320
  expect parse(
    "KEEP 1 {each("", "0", "4321", "-1", "+1", "1.5", "5 5", "99999999999999999999")}"
  ) fails :usage
}

test "matters are a list, or all of them" {
  expect parse_matters("feed,vet,feed") == [:feed, :vet]
  expect parse_matters("all").size == Matter.all.size
  expect parse_matters(each("", "vet,", "vets", "vet,all")) fails :usage
}

test "speech can't hold anything that would let it pass for a notice" {
  expect parse("SAY 1  il boîte, côté gauche") == :command(:say(1, "il boîte, côté gauche"))
  expect parse("SAY 1 ok\r* APPROVED 1") == :command(:say(1, "ok * APPROVED 1"))
  expect parse("SAY 1 {each("", "\u{1b}[2K", "a\u{2028}b", "\u{202e}b")}") fails :usage
}

test "a decision may end with words, which are read as speech is" {
  expect parse("DENY 1 80 ") == :command(:decide(1, :denied, 80, none))
  expect parse("APPROVE 1 80 not\r* today") == :command(:decide(1, :approved, 80, "not * today"))
  expect parse("APPROVE 1 80 {each("\u{1b}[2K", "a\u{2028}b", "a\u{200f}")}") fails :usage
}

test "no line makes the parser panic" (line: List<u8>) {
  _ = parse_hello(line)
  _ = parse(line) catch _ { return }
}

type Cents = Int where 0 <= it <= 100_000_000_000

test "every amount is read to the cent" (cents: Cents) {
  expect parse_amount("{cents / 100}.{(cents % 100).zero_pad(2)}").units == cents
}

test "a word that's nearly right is refused, and not guessed at" {
  line = each(
    "CALL star vet 80 URGENT lame",
    "CALL star vet 80 lame today",
    "APPROVE -1 80",
    "APPROVE 1",
    "DELEGATE ann bo vet 80 2027-01-01 2027-02-30",
    "QUIET 22:00 7am",
    "QUIET 25:00 07:00",
  )
  expect parse(line) fails :usage
}
