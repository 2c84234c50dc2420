// Reading what the clerk types, and telling her why something was refused.
import unicode

// The message is a sentence for the clerk.
pub data Refusal { message: Text }

// Text that's pasted from a document can have unusual spaces, which this makes plain, and
// characters that she can't see, which it drops.
pub fn as_seen(text: Str) -> Text {
  var seen = ""
  for c in text.chars {
    if not unicode.is_default_ignorable(c) {
      seen.push_char(if c.is_space() { ' ' } else { c })
    }
  }

  seen
}

pub fn whole_number(text: Str, smallest: Int, largest: Int) -> Int {
  claim if succeeds { smallest <= result <= largest }

  if text.trim().parse_digits(10) is some(number) and smallest <= number <= largest {
    return number
  }

  fail Refusal { message: "Type a whole number from {smallest} to {largest}, in digits alone." }
}

expect whole_number(" 012 ", 1, 99) == 12

expect whole_number(
  each("", "0", "100", "-1", "1.5", "1,0", "99999999999999999999"),
  1,
  99,
) fails Refusal { .. }
