test "assets are numbered in alphabetical order" {
  catalog = parse_sizes("5 b\r\n\n0 a/long name\n7 C")
  expect catalog.assets.map(asset => "{asset.name}={asset.bytes}")
    == ["C=7", "a/long name=0", "b=5"]
  expect catalog.find("b") == 2
  expect catalog.find("c") is none
}

test "a bad line is refused, with its number" {
  line = each("a", "5", "5 ", "-5 a", "5k a", " 5 a", "8796093022208 a", "99999999999999999999 a")
  expect parse_sizes("1 ok\n\n{line}\n") fails :bad_line(3)
}

test "a name can't have two sizes" { expect parse_sizes("1 a\n2 b\n1 a") fails :listed_twice("a") }

test "an asset takes whole sectors, and at least one" {
  sizes: List<ByteCount> = [0, 1, 2048, 2049]
  expect sizes.map(bytes => Asset { name: "a", bytes }.sectors()) == [1, 1, 1, 2]
}
