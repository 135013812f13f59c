type Tenths = Int where 1 <= it <= 9999

// The size's bytes, or none if it's refused. Either case has to give the same answer.
fn bytes_in(text: Str) -> Int? {
  expect Amount.read(text.lower_ascii()) == Amount.read(text)
  expect Amount.read(text.upper_ascii()) == Amount.read(text)
  Int((try Amount.read(text)).bytes)
}

test "a unit is a power of 1,000 if it's a letter and a B, and else of 1,024" (tenths: Tenths) {
  for index, letter in ["K", "M", "G", "T", "P"] {
    for (ending, base) in [("B", 1000), ("", 1024), ("i", 1024), ("iB", 1024)] {
      bytes = base.pow(index + 1).mul_div(tenths, 10, :floor) else panic("it's under 1000P")
      expected: Int? = if bytes < 8 << 40 { bytes } else { none }
      for space in ["", " "] {
        expect bytes_in("{tenths / 10}.{tenths % 10}{space}{letter}{ending}") == expected
      }
    }
  }
}

expect bytes_in("4096") == 4096 and bytes_in("4096B") == 4096
expect bytes_in("8TB") == 8_000_000_000_000 and bytes_in("8T") is none
expect bytes_in("0.001PB") == 1_000_000_000_000
expect bytes_in("0GB") is none and bytes_in("GB") is none and bytes_in("") is none

test "a block is a whole number of sectors, from 2K to 1M" {
  for sectors in 0..=600 {
    expected: Int? = if 1 <= sectors <= 512 { sectors } else { none }
    expect Block.read("{sectors * 2}K").map(block => Int(block.sectors)) == expected
    for extra in [-1, 1, 1024] { expect Block.read("{sectors * 2048 + extra}") is none }
  }
}

test "a block is written like a disc" {
  expect Block.read(each("256000", "250k", "250KiB", "256KB", "0.256MB")) == Block { sectors: 125 }
}
