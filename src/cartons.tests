import unicode

fn every_char_where(is_wanted: fn(Char) -> Bool) -> List<Char> {
  var found = List<Char>()
  for code in 0..=0x10_ffff {
    if Char.of(u32(code)) is some(c) and is_wanted(c) { found.push(c) }
  }

  found
}

test "any kind of space ends a product's code" {
  for space in every_char_where(c => c.is_space()) {
    expect invoice.parse_product("TEA{space}POT") fails Refusal { .. }
    expect describe_contents(parse_contents("MUG{space}x{space}6,{space}LID{space}2"))
      == "MUG x 6, LID x 2"
  }
}

test "a character that she can't see never makes another product" {
  for unseen in every_char_where(c => unicode.is_default_ignorable(c)) {
    for code in ["{unseen}MUG", "M{unseen}UG", "MUG{unseen}", "{unseen} MUG {unseen}"] {
      expect invoice.parse_product(code) == "MUG"
      expect describe_contents(parse_contents("{code} x 6")) == "MUG x 6"
    }

    expect invoice.parse_product("{unseen}") fails Refusal { .. }
  }
}
