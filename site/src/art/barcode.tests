import ../scanner { decoded }

fn read_back(text: Str) -> Text? {
  var pattern = ""
  for i, width in widths(text) { pattern.add("{(i + 1) % 2}".repeat(width)) }
  decoded(pattern)
}

// Between them, these codes have all 103 checksums.
test "a scanner reads every character, with every checksum" {
  for first in ["4", "5"] {
    for code in 32..=126 {
      text = "{first}{Char(u8(code))}"
      expect read_back(text) == text
    }
  }
}

test "a scanner reads the longest serial" {
  expect read_back("ZYXWVUTSRQ100000248") == "ZYXWVUTSRQ100000248"
}
