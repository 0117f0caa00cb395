// The values that requests carry. Each one's range is part of its type, so it's checked once, where
// it's read from a request or from the disk.

// A person's or a horse's name. It has one spelling, and can't hold the protocol's separators.
pub type Name = Text where is_name(it)

fn is_name(text: Str) -> Bool {
  1 <= text.size <= 32 and text.bytes.all(c => c is 'a'..='z' | '0'..='9' | '-')
}

// Words that are passed on to other people. With a control character, such as CR, they could pass
// for a notice from the relay.
pub type Speech = Text where is_speech(it)

fn is_speech(text: Str) -> Bool {
  if text.is_blank() { return false }
  for char in text.chars {
    if char.is_unsafe_to_print() { return false }
  }

  true
}

pub type Money = Decimal(2)
pub type Amount = Money where 0 <= it <= 1_000_000_000

// How long a call may be kept.
pub type Minutes = Int where 1 <= it <= 4_320

pub type Matter = vet | farrier | dental | feed | tack | transport | other

// Someone who's `quiet` is connected, and in their quiet hours.
pub type Presence = ready | quiet | away
