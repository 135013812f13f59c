import ./catalog { parse_sizes }
import ./model { Pick, Sample, complete_order }

// This directory is 67 bytes long.
fn example() -> List<u8> { encode(parse_sizes("258 bc\n1 a"), [1, 0, 1]) }

// Changes one byte, and mends the checksum so that the change has to be caught some other way.
fn forged(at: Int, byte: u8) -> List<u8> {
  var bytes = example()
  bytes[at] = byte
  bytes.store_le32(63, crc.crc32(0, bytes[..63]))
  bytes
}

test "the format, worked by hand" {
  header = "DISCVOL1C\0\0\0\0\0\0\0\u{2}\0\0\0\u{3}\0\0\0"
  first = "\u{1}\0\0\0\0\0\0\0\u{1}\0\0\0a"
  second = "\u{2}\u{1}\0\0\0\0\0\0\u{2}\0\0\0bc"
  copies = "\u{1}\0\0\0\0\0\0\0\u{1}\0\0\0"
  entries = concat([header, first, second, copies])
  expect example() == concat([entries, crc.crc32(0, entries).le_bytes(), [u8(0); 2048 - 67]])
}

test "decoding undoes encoding" (sample: Sample, picks: List<Pick>) {
  catalog = sample.game().catalog
  order = complete_order(picks)
  decoded = decode(encode(catalog, order))
  expect decoded.catalog.assets == catalog.assets and decoded.order == order
}

test "a directory that's cut short, or has any byte changed, is refused" {
  for at in 0..67 {
    var bytes = example()
    expect decode(bytes[..at]) fails Damage(_)
    bytes[at] ^= 0x10
    expect decode(bytes) fails Damage(_)
  }
}

test "a false directory is refused even with a good checksum" {
  expect decode(forged(7, '2')) fails :not_a_volume
  expect decode(forged(8, 27)) fails :bad_counts
  expect decode(forged(20, each(2, 4))) fails :bad_counts
  expect decode(forged(35, 255)) fails :bad_counts
  expect decode(forged(each(31, 36), 255)) fails :bad_asset
  expect decode(forged(36, 'z')) fails :out_of_order
  expect decode(forged(51, 2)) fails :unknown_asset
  expect decode(forged(55, 1)) fails :missing_asset
}

test "whatever is accepted is what encode would have written" (at: u8, byte: u8) {
  bytes = forged(at % 63, byte)
  decoded = decode(bytes) catch _ { return }
  expect encode(decoded.catalog, decoded.order) == bytes
}

test "a directory can't list a name twice" {
  var bytes = encode(parse_sizes("1 a\n1 b"), [0, 1])
  bytes[49] = 'a'
  bytes.store_le32(58, crc.crc32(0, bytes[..58]))
  expect decode(bytes) fails :bad_asset
}
