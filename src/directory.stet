// The directory at the start of a volume. Numbers are little-endian.
//
//   8 bytes         "DISCVOL1"
//   8 bytes         the directory's size in bytes, up to the end of its checksum
//   4 bytes         the number of assets
//   4 bytes         the number of copies
//   for each asset  its size (8 bytes), its name's size (4 bytes) and its name, alphabetically
//   for each copy   its asset's number (4 bytes), in the order that the copies lie on the disc
//   4 bytes         the CRC-32 of all that
//
// The copies follow. The directory and each copy are padded with zeros to a whole sector. Since no
// positions are stored, no directory can describe copies that overlap.
import crc
import cursor
import ./catalog { Asset, Catalog }
import ./disc { ByteCount, sector_bytes }
import ./rules { directory_sectors, volume_size }

const magic = "DISCVOL1"
const header_bytes = 24
const bytes_per_copy = 4
const bytes_per_asset = 12
const checksum_bytes = 4

pub fn size_in_bytes(catalog: Catalog, copies: Size) -> Int {
  asset_bytes = catalog.assets.size * bytes_per_asset + catalog.name_bytes
  header_bytes + asset_bytes + copies * bytes_per_copy + checksum_bytes
}

pub fn size_in_sectors(catalog: Catalog, copies: Size) -> Int {
  claim result == directory_sectors(catalog, copies)

  size_in_bytes(catalog, copies).ceil_div(sector_bytes)
}

// The size of the whole volume, if it has these copies.
pub fn volume_sectors(catalog: Catalog, order: [u32]) -> Int {
  claim result == volume_size(catalog, order)

  var sectors = size_in_sectors(catalog, order.size)
  for asset in order { sectors += catalog.assets[asset].sectors() }
  sectors
}

// Returns the directory, padded to a whole sector.
pub fn encode(catalog: Catalog, order: [u32]) -> List<u8> {
  claim result.size == directory_sectors(catalog, order.size) * sector_bytes

  var out = copy magic.bytes
  out.put_le64(u64(size_in_bytes(catalog, order.size)))
  out.put_le32(u32(catalog.assets.size))
  out.put_le32(u32(order.size))
  for number, asset in catalog.assets {
    invariant out.size
      == header_bytes
        + number * bytes_per_asset
        + catalog.assets[..number].sum(each => each.name.size)

    out.put_le64(u64(asset.bytes))
    out.put_le32(u32(asset.name.size))
    out.extend(asset.name)
  }

  for slot, asset in order {
    invariant out.size == size_in_bytes(catalog, slot) - checksum_bytes

    out.put_le32(asset)
  }

  out.put_le32(crc.crc32(0, out))
  out.grow_to(out.size.round_up(sector_bytes), 0)
  out
}

pub data Directory { catalog: Catalog, order: List<u32> }

pub table Damage | message: Str {
  not_a_volume   | "it isn't a volume"
  truncated      | "its directory is cut short"
  bad_checksum   | "its directory's checksum is wrong"
  bad_counts     | "its directory's entries don't match its header"
  bad_asset      | "its directory has an impossible name or size"
  out_of_order   | "its directory's names aren't in alphabetical order"
  unknown_asset  | "it has a copy of an asset that isn't in its directory"
  missing_asset  | "it has no copy of one of its assets"
}

// The directory's size can be read from this many bytes at its start.
pub const size_prefix_bytes = 16

pub fn declared_size(bytes: [u8]) -> Size {
  if not bytes.starts_with(magic) { fail Damage.not_a_volume }
  declared = bytes.le64(magic.size) else fail Damage.truncated
  size = Size.of(declared) else fail Damage.truncated
  if size < header_bytes + checksum_bytes { fail Damage.bad_counts }
  size
}

// The bytes may go on past the directory's end.
pub fn decode(bytes: [u8]) -> Directory {
  // Catalog.new would overflow only on more names than memory can hold.
  claim never panics except [Catalog.new, prelude.Slice.sum]
  claim if succeeds {
    every asset in result.order { asset < result.catalog.assets.size }
  }

  claim if succeeds { result.catalog.is_covered_by(result.order) }

  size = declared_size(bytes)
  if size > bytes.size { fail Damage.truncated }

  checked = bytes[..size - checksum_bytes]
  if bytes.le32(checked.size) != crc.crc32(0, checked) { fail Damage.bad_checksum }

  (assets, order) = read_entries(checked[size_prefix_bytes..]) catch cursor.Error(_) {
    fail Damage.bad_counts
  }

  // A Catalog sorts its assets, which would otherwise change what their numbers mean.
  for i in 1..assets.size {
    if assets[i - 1].name > assets[i].name { fail Damage.out_of_order }
  }

  catalog = Catalog(assets) catch _ { fail Damage.bad_asset }
  if order.any(asset => asset >= catalog.assets.size) { fail Damage.unknown_asset }
  if not catalog.is_covered_by(order) { fail Damage.missing_asset }
  Directory { catalog, order }
}

// The lists grow as entries are read, so a false count can't use up the memory.
fn read_entries(bytes: [u8]) -> (List<Asset>, List<u32>) {
  var input = cursor.new(bytes), assets = List<Asset>(), order = List<u32>()
  asset_count = input.le32()
  copy_count = input.le32()
  for _ in 0..asset_count {
    size = ByteCount.of(input.le64()) else fail Damage.bad_asset
    name_size = input.le32()
    name = input.bytes(name_size).utf8() else fail Damage.bad_asset
    assets.push(Asset { name, bytes: size })
  }

  for _ in 0..copy_count { order.push(input.le32()) }

  if not input.is_at_end() { fail Damage.bad_counts }
  (assets, order)
}
