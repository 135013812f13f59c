import system { FakeDisk }
import tasks
import ./model { Bytes, Pick, asset_count, complete_order, contents_of }

with Fs, Disk, FileInfo, FileControl = FakeDisk.new()

test "each copy has its file's bytes, and then zeros" (
  sizes: [Bytes; asset_count],
  picks: List<Pick>,
) {
  for asset, size in sizes { Fs.files["assets/{asset}"] = contents_of(asset, size) }

  folder = io.Folder.open_to_read("assets")
  catalog = list_assets(folder)
  order = complete_order(picks)
  var volume = List<u8>()
  _ = write_volume(folder, catalog, Layout(catalog, order), 1, bytes => volume.extend(bytes))

  var expected = directory.encode(catalog, order)
  for asset in order {
    expected.extend(contents_of(asset, sizes[asset]))
    if sizes[asset] == 0 { expected.push(0) }
    expected.grow_to(expected.size.round_up(2048), 0)
  }

  expect volume == expected
  expect volume.size == directory.volume_sectors(catalog, order) * 2048
}

test "a block only adds the fewest zeros that fill it" (
  sizes: [Bytes; asset_count],
  picks: List<Pick>,
  block: BlockSectors,
) {
  for asset, size in sizes { Fs.files["assets/{asset}"] = contents_of(asset, size) }

  folder = io.Folder.open_to_read("assets")
  catalog = list_assets(folder)
  layout = Layout(catalog, complete_order(picks))
  var expected = List<u8>(), volume = List<u8>()
  _ = write_volume(folder, catalog, layout, 1, bytes => expected.extend(bytes))
  while expected.size % (block * 2048) != 0 { expected.grow_by(2048, 0) }

  _ = write_volume(folder, catalog, layout, block, bytes => volume.extend(bytes))
  expect volume == expected
}

test "copies are the same even if the file is edited between them" {
  Fs.files["assets/a"] = copy "old".bytes
  folder = io.Folder.open_to_read("assets")
  catalog = list_assets(folder)
  var volume = List<u8>()
  _ = write_volume(folder, catalog, Layout(catalog, [0, 0]), 1, bytes => {
    volume.extend(bytes)
    if volume.size > 2048 { io.save("assets/a", "new") }
  })

  expect volume[2048..2051] == "old".bytes and volume[4096..4099] == "old".bytes
}

test "a file that's read in chunks is whole, wherever it ends" {
  size = each(chunk_bytes - 1, chunk_bytes, chunk_bytes + 1, 2 * chunk_bytes + 7)
  Fs.files["assets/a"] = contents_of(0, size)
  folder = io.Folder.open_to_read("assets")
  catalog = list_assets(folder)
  var volume = List<u8>()
  _ = write_volume(folder, catalog, Layout(catalog, [0]), 1, bytes => volume.extend(bytes))
  expect volume[2048..] == contents_of(0, size) + List.filled(size.round_up(2048) - size, u8(0))
}

test "a file that's rewritten while it's read is refused, even at the same size" {
  io.make_folders("assets")
  io.save("assets/a", contents_of(0, 2 * chunk_bytes))
  folder = io.Folder.open_to_read("assets")
  catalog = list_assets(folder)
  var size = 0
  expect write_volume(folder, catalog, Layout(catalog, [0]), 1, bytes => {
    size += bytes.size
    if size == 2048 + chunk_bytes {
      _ = tasks.sleep(1s)
      io.open_to_write("assets/a").write_at(chunk_bytes, "edited")
    }
  }) fails io.Error { reason: :changed, .. }
}

test "a file whose size has changed since the plan is refused" {
  Fs.files["assets/a"] = copy "abc".bytes
  folder = io.Folder.open_to_read("assets")
  catalog = list_assets(folder)
  io.save("assets/a", each("ab", "abcd"))
  layout = Layout(catalog, List.filled(each(1, 2), u32(0)))
  expect write_volume(folder, catalog, layout, 1, _ => {}) fails io.Error { reason: :changed, .. }
}
