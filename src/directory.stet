// The directory at the start of a volume. Numbers are little-endian.
//
//   8 bytes         "DISCVOL1"
//   8 bytes         the directory's size in bytes, up to the end of its checksum
//   4 bytes         the number of assets
//   4 bytes         the number of copies
//   for each asset  its size (8 bytes), its name's size (4 bytes) and its name, alphabetically
//   for each copy   its asset's number (4 bytes), in the order that the copies lie on the disc
//   4 bytes         the CRC-32 of all that
//
// The copies follow. The directory and each copy are padded with zeros to a whole sector. Since no
// positions are stored, no directory can describe copies that overlap.
//
// Whole sectors of zeros may end the file, less than 1M in all. The directory doesn't record them.
part proofs/directory

import crc
import cursor
import ./catalog { Asset, Catalog, are_alphabetical }
import ./disc { ByteCount, sector_bytes }
import ./rules { directory_sectors, volume_size }

const magic = "DISCVOL1"
const header_bytes = 24
const bytes_per_copy = 4
const bytes_per_asset = 12
const checksum_bytes = 4

pub fn size_in_bytes(catalog: Catalog, copies: Size) -> Int {
  asset_bytes = catalog.assets.size * bytes_per_asset + catalog.name_bytes
  header_bytes + asset_bytes + copies * bytes_per_copy + checksum_bytes
}

pub fn size_in_sectors(catalog: Catalog, copies: Size) -> Int {
  claim result == directory_sectors(catalog, copies)

  size_in_bytes(catalog, copies).ceil_div(sector_bytes)
}

// The size of the whole volume, if it has these copies.
pub fn volume_sectors(catalog: Catalog, order: [u32]) -> Int {
  claim result == volume_size(catalog, order)

  var sectors = size_in_sectors(catalog, order.size)
  for asset in order { sectors += catalog.assets[asset].sectors() }
  sectors
}

// Returns the directory, padded to a whole sector.
pub fn encode(catalog: Catalog, order: [u32]) -> List<u8> {
  claim result.size == directory_sectors(catalog, order.size) * sector_bytes
  claim Listing { assets: catalog.assets, order }.is_at_start_of(result)

  var out = copy magic.bytes
  out.put_le64(u64(size_in_bytes(catalog, order.size)))
  spec prefix = out
  put_entries(catalog.assets, order, edit out)
  spec listing = Listing { assets: catalog.assets, order }
  prove prefix == magic.bytes + eight_bytes(u64.wrap(listing.entry_bytes().size + 20))
  out.put_le32(crc.crc32(0, out))
  prove out == listing.checked_bytes() + four_bytes(crc.crc32_of(0, listing.checked_bytes()))
  out.grow_to(out.size.round_up(sector_bytes), 0)
  out
}

fn put_entries(assets: [Asset], order: [u32], edit out: List<u8>) {
  spec listing = Listing { assets, order }
  claim listing.has_room() and out == old out + listing.entry_bytes()
  claim out.size
    == old out.size
      + 8
      + assets.size * bytes_per_asset
      + assets.sum(asset => asset.name.size)
      + order.size * bytes_per_copy

  out.put_le32(u32(assets.size))
  out.put_le32(u32(order.size))
  for number, asset in assets {
    invariant out == old out + listing.count_bytes() + assets[..number].flat_map(asset_bytes)
    invariant out.size
      == old out.size + 8 + number * bytes_per_asset + assets[..number].sum(each => each.name.size)

    put_asset(asset, edit out)
  }

  spec before = out
  for slot, asset in order {
    invariant out == before + order[..slot].flat_map(four_bytes)
      and out.size == before.size + slot * bytes_per_copy

    out.put_le32(asset)
  }
}

fn put_asset(asset: Asset, edit out: List<u8>) {
  claim out == old out + asset_bytes(asset) and asset.name.size < 1 << 32

  out.put_le64(u64(asset.bytes))
  out.put_le32(u32(asset.name.size))
  out.extend(asset.name)
}

pub data Directory { catalog: Catalog, order: List<u32> }

pub table Damage | message: Str {
  not_a_volume   | "it isn't a volume"
  truncated      | "its directory is cut short"
  bad_checksum   | "its directory's checksum is wrong"
  bad_counts     | "its directory's entries don't match its header"
  bad_asset      | "its directory has an impossible name or size"
  out_of_order   | "its directory's names aren't in alphabetical order"
  unknown_asset  | "it has a copy of an asset that isn't in its directory"
  missing_asset  | "it has no copy of one of its assets"
}

// The directory's size can be read from this many bytes at its start.
pub const size_prefix_bytes = 16

pub fn declared_size(bytes: [u8]) -> Size {
  if not bytes.starts_with(magic) { fail Damage.not_a_volume }
  declared = bytes.le64(magic.size) else fail Damage.truncated
  size = Size.of(declared) else fail Damage.truncated
  if size < header_bytes + checksum_bytes { fail Damage.bad_counts }
  size
}

// The bytes may go on past the directory's end.
pub fn decode(bytes: [u8]) -> Directory {
  // Catalog.new would overflow only on more names than memory can hold.
  claim never panics except [Catalog.new, prelude.Slice.sum]
  claim if succeeds {
    every asset in result.order { asset < result.catalog.assets.size }
  }

  claim if succeeds { result.catalog.is_covered_by(result.order) }

  // Decoding undoes encoding.
  claim every listing: Listing {
    if listing.is_at_start_of(bytes) and listing.is_valid() {
      succeeds and result.catalog.assets == listing.assets and result.order == listing.order
    }
  }

  prove every listing: Listing {
    if listing.is_at_start_of(bytes) { listing.is_framed_in(bytes) }
  } by {
    is_framed(listing, bytes)
  }

  size = declared_size(bytes)
  if size > bytes.size { fail Damage.truncated }

  checked = bytes[..size - checksum_bytes]
  if bytes.le32(checked.size) != crc.crc32(0, checked) { fail Damage.bad_checksum }

  (assets, order) = read_entries(checked[size_prefix_bytes..]) catch cursor.Error(_) {
    fail Damage.bad_counts
  }

  // A Catalog sorts its assets, which would otherwise change what their numbers mean.
  for i in 1..assets.size {
    if assets[i - 1].name > assets[i].name { fail Damage.out_of_order }
  }

  catalog = Catalog(assets) catch _ { fail Damage.bad_asset }
  if order.any(asset => asset >= catalog.assets.size) { fail Damage.unknown_asset }
  if not catalog.is_covered_by(order) { fail Damage.missing_asset }
  Directory { catalog, order }
}

// The lists grow as entries are read, so a false count can't use up the memory.
fn read_entries(bytes: [u8]) -> (List<Asset>, List<u32>) {
  claim every listing: Listing {
    if listing.has_room() and bytes == listing.entry_bytes() {
      succeeds and result.0 == listing.assets and result.1 == listing.order
    }
  }

  var input = cursor.new(bytes), assets = List<Asset>(), order = List<u32>()
  asset_count = read_number(edit input)
  copy_count = read_number(edit input)
  for number in 0..asset_count {
    invariant every listing: Listing {
      if listing.has_room() and bytes == listing.entry_bytes() {
        asset_count == listing.assets.size
          and copy_count == listing.order.size
          and assets == listing.assets[..number]
          and input.rest
            == listing.assets[number..].flat_map(asset_bytes) + listing.order.flat_map(four_bytes)
      }
    }

    assets.push(read_asset(edit input))
  }

  for slot in 0..copy_count {
    invariant every listing: Listing {
      if listing.has_room() and bytes == listing.entry_bytes() {
        order == listing.order[..slot] and input.rest == listing.order[slot..].flat_map(four_bytes)
      }
    }

    order.push(read_number(edit input))
  }

  if not input.is_at_end() { fail Damage.bad_counts }
  (assets, order)
}

fn read_asset(edit input: cursor.Cursor) -> Asset {
  claim every asset: Asset {
    if asset.name.size < 1 << 32 and (old input.rest).starts_with(asset_bytes(asset)) {
      succeeds and result == asset and old input.rest == asset_bytes(asset) + input.rest
    }
  }

  size = ByteCount.of(input.le64()) else fail Damage.bad_asset
  name_size = input.le32()
  name = input.bytes(name_size).utf8() else fail Damage.bad_asset
  Asset { name, bytes: size }
}

fn read_number(edit input: cursor.Cursor) -> u32 {
  claim every number: u32 {
    if (old input.rest).starts_with(four_bytes(number)) {
      succeeds and result == number and old input.rest == four_bytes(number) + input.rest
    }
  }

  input.le32()
}
