// Makes a volume from a folder of assets.
import io
import ./catalog { Asset, Catalog }
import ./directory
import ./disc { ByteCount, sector_bytes }
import ./layout { Layout }

// Every file in the folder or below it is an asset, named by its path from there.
pub fn list_assets(folder: io.Folder) -> Catalog {
  var assets = List<Asset>()
  for entry in folder.walk(enter: _ => true) {
    if entry.stat.kind is :folder { continue }
    if entry.stat.kind is not :file { fail folder.error(entry.name, :not_file) }

    bytes = ByteCount.of(entry.stat.size) else fail folder.error(entry.name, :too_large)
    assets.push(Asset { name: entry.name, bytes })
  }

  Catalog(assets)
}

// Passes the volume to `add`, from start to end.
//
// Each file is read only once, so its copies can't differ even if someone edits it meanwhile. That
// means that an asset is held in memory from its first copy until its last.
pub fn write_volume(
  folder: io.Folder,
  catalog: Catalog,
  layout: Layout,
  add: fn([u8]) fails io.Error,
) {
  add(directory.encode(catalog, layout.order))

  zeros = [u8(0); sector_bytes]
  var held = Map<u32, List<u8>>()
  for slot, number in layout.order {
    asset = catalog.assets[number]
    slots = layout.slots_of(number)
    if slots.size == 1 {
      read_asset(folder, asset, add)
    } else {
      edit bytes = held.get_or_insert(number, [])
      if slot == slots[0] { read_asset(folder, asset, chunk => bytes.extend(chunk)) }
      add(bytes)
      if slot == slots[slots.size - 1] { _ = held.swap_remove(number) }
    }

    add(zeros[..asset.sectors() * sector_bytes - asset.bytes])
  }
}

// Fails if the file isn't the size that was planned for, since that would move all that follows it.
fn read_asset(folder: io.Folder, asset: Asset, add: fn([u8]) fails io.Error) {
  file = folder.open(asset.name)
  var size = 0
  file.fail_if_changed(() => file.read_with(chunk => {
    size += chunk.size
    if size > asset.bytes { fail file.error(:changed) }
    add(chunk)
  }))

  if size < asset.bytes { fail file.error(:changed) }
}
