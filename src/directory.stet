// The directory at the start of a volume. Numbers are little-endian.
//
//   8 bytes         "DISCVOL1"
//   8 bytes         the directory's size in bytes, up to the end of its checksum
//   4 bytes         the number of assets
//   4 bytes         the number of copies
//   for each asset  its size (8 bytes), its name's size (4 bytes) and its name, alphabetically
//   for each copy   its asset's number (4 bytes), in the order that the copies lie on the disc
//   4 bytes         the CRC-32 of all that
//
// The copies follow. The directory and each copy are padded with zeros to a whole sector. Since no
// positions are stored, no directory can describe copies that overlap.
import ./catalog { Catalog }
import ./disc { sector_bytes }

pub const header_bytes = 24
const bytes_per_copy = 4
const bytes_per_asset = 12
const checksum_bytes = 4

pub fn size_in_bytes(catalog: Catalog, copies: Size) -> Int {
  asset_bytes = catalog.assets.size * bytes_per_asset + catalog.name_bytes
  header_bytes + asset_bytes + copies * bytes_per_copy + checksum_bytes
}

pub fn size_in_sectors(catalog: Catalog, copies: Size) -> Int {
  size_in_bytes(catalog, copies).ceil_div(sector_bytes)
}

// The size of the whole volume, if it has these copies.
pub fn volume_sectors(catalog: Catalog, order: [u32]) -> Int {
  var sectors = size_in_sectors(catalog, order.size)
  for asset in order { sectors += catalog.assets[asset].sectors() }
  sectors
}
