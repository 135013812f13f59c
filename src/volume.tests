import system { FakeDisk }
import ./builder { list_assets, write_volume }
import ./model { Bytes, Pick, asset_count, complete_order, contents_of }

with Fs, Disk, FileInfo, FileControl = FakeDisk.new()

// Each level of folders adds 201 bytes to every name, so a directory takes from 1 to 3 sectors.
type Depth = Int where 0 <= it <= 4

// Writes a volume, and reads each asset back with the head on each sector. The copies' places are
// worked out from the format's description, and not by the program's code.
fn check_reading(sizes: [Int], order: [u32], folders: Str) {
  for asset, size in sizes {
    Fs.files["assets/{folders}{asset}"] = contents_of(asset, size)
  }

  folder = io.Folder.open_to_read("assets")
  catalog = list_assets(folder)
  io.save_with("game.vol", add => {
    _ = write_volume(folder, catalog, Layout(catalog, order), 1, add)
  })

  directory_bytes = 28 + sizes.size * (13 + folders.size) + order.size * 4
  var starts = List<Int>(), end = (directory_bytes + 2047) / 2048
  for asset in order {
    starts.push(end)
    end += max((sizes[asset] + 2047) / 2048, 1)
  }

  volume = open("game.vol")
  expect volume.sectors == end
  expect volume.check_copies() succeeds
  for slot, asset in order {
    var bytes = List<u8>()
    _ = volume.read(slot, chunk => bytes.extend(chunk))
    expect bytes == contents_of(asset, sizes[asset])
    expect volume.sector_of(slot) == starts[slot]
  }

  for asset in 0..sizes.size {
    for head in 0..=end {
      var nearest: Int? = none
      for slot, start in starts {
        is_farther = nearest is some(best) and (start - head).abs() > (starts[best] - head).abs()
        if order[slot] == asset and not is_farther { nearest = slot }
      }

      expect volume.nearest(u32(asset), head) == nearest
    }
  }
}

fn folders_of(depth: Depth) -> Text { "{"f".repeat(200)}/".repeat(depth) }

test "every copy reads back, and the nearest is opened" (
  sizes: [Bytes; asset_count],
  picks: List<Pick>,
  depth: Depth,
) {
  check_reading(sizes.map(size => Int(size)), complete_order(picks), folders_of(depth))
}

test "a directory may end just before, at or just after a sector's end" {
  // With one asset and two copies, the directory has 49 bytes besides these folders.
  folders = "{"f".repeat(199)}/".repeat(9) + "{"g".repeat(each(197, 198, 199))}/"
  check_reading([3000], [0, 0], folders)
}

// The copies of asset 0 are at sectors 1, 4 and 7, and those of asset 1 at 3 and 6.
fn write_duplicates() {
  Fs.files["assets/0"] = contents_of(0, 3000)
  Fs.files["assets/1"] = contents_of(1, 1)
  folder = io.Folder.open_to_read("assets")
  catalog = list_assets(folder)
  io.save_with("game.vol", add => {
    _ = write_volume(folder, catalog, Layout(catalog, [0, 1, 0, 1, 0]), 1, add)
  })
}

test "check finds a change at either end of any copy" {
  write_duplicates()
  (sector, first, second) = each((1, 1, 4), (4, 1, 4), (7, 1, 7), (3, 3, 6), (6, 3, 6))
  (name, size) = if first == 1 { ("0", 3000) } else { ("1", 1) }
  io.open_to_write("game.vol").write_at(sector * 2048 + each(0, size - 1), [0])
  expect open("game.vol").check_copies() fails Fault(fault)
    and fault == :copies_differ(name, first, second)
}

test "check finds a change in any one of many copies" {
  Fs.files["assets/0"] = contents_of(0, 100)
  folder = io.Folder.open_to_read("assets")
  catalog = list_assets(folder)
  io.save_with("game.vol", add => {
    _ = write_volume(folder, catalog, Layout(catalog, List.filled(20, u32(0))), 1, add)
  })

  sector = each(1..21)
  io.open_to_write("game.vol").write_at(sector * 2048 + 50, [0])
  expect open("game.vol").check_copies() fails Fault(fault)
    and fault == :copies_differ("0", 1, max(sector, 2))
}

test "a volume that's cut short after it's opened fails to read" {
  write_duplicates()
  volume = open("game.vol")
  io.open_to_write("game.vol").resize(8 * 2048)
  expect volume.read(4, _ => {}) fails io.Error { reason: :changed, .. }
}

test "a volume may be followed by whole sectors of zeros, less than 1M of them" {
  write_duplicates()
  io.open_to_write("game.vol").resize((9 + each(0, 1, 2, 511)) * 2048)
  expect open("game.vol").sectors == 9
}

test "a volume of any other size is refused" {
  write_duplicates()
  extra = each(-2048, -1, 1, 2047, 2049, (1 << 20) - 1, 1 << 20, (1 << 20) + 2048)
  io.open_to_write("game.vol").resize(9 * 2048 + extra)
  expect open("game.vol") fails :wrong_size(_, 9)
}

test "a volume is refused if any byte after its last sector isn't zero" {
  write_duplicates()
  extra = each(1, 3, 511) * 2048
  file = io.open_to_write("game.vol")
  file.resize(9 * 2048 + extra)
  file.write_at(9 * 2048 + each(0, extra / 2, extra - 1), [1])
  expect open("game.vol") fails :bad_padding(_, 9)
}
