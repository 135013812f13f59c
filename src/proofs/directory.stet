// The directory's format as a spec, which the writer and the reader are each proved to follow.
part of directory

// What a directory lists.
pub data Listing { assets: List<Asset>, order: List<u32> }

// Whether these bytes start with that directory.
pub spec fn Listing.is_at_start_of(self, bytes: [u8]) -> Bool {
  opaque
  @has_room()
    and bytes.starts_with(@checked_bytes() + four_bytes(crc.crc32_of(0, @checked_bytes())))
}

// Whether the counts fit their fields.
spec fn Listing.has_room(self) -> Bool {
  @assets.size < 1 << 32
    and @order.size < 1 << 32
    and every asset in @assets { asset.name.size < 1 << 32 }
}

spec fn Listing.checked_bytes(self) -> [u8] {
  magic.bytes + eight_bytes(u64.wrap(@entry_bytes().size + 20)) + @entry_bytes()
}

spec fn Listing.entry_bytes(self) -> [u8] {
  @count_bytes() + @assets.flat_map(asset_bytes) + @order.flat_map(four_bytes)
}

spec fn Listing.count_bytes(self) -> [u8] {
  four_bytes(u32.wrap(@assets.size)) + four_bytes(u32.wrap(@order.size))
}

spec fn asset_bytes(asset: Asset) -> List<u8> {
  eight_bytes(u64(asset.bytes)) + four_bytes(u32.wrap(asset.name.size)) + asset.name.bytes
}

spec fn four_bytes(n: u32) -> List<u8> {
  opaque

  claim result.size == 4 and result.le32(0) == n

  [u8.wrap(n), u8.wrap(n >> 8), u8.wrap(n >> 16), u8.wrap(n >> 24)]
}

spec fn eight_bytes(n: u64) -> List<u8> {
  opaque

  claim result.size == 8 and result.le64(0) == n

  [
    u8.wrap(n),
    u8.wrap(n >> 8),
    u8.wrap(n >> 16),
    u8.wrap(n >> 24),
    u8.wrap(n >> 32),
    u8.wrap(n >> 40),
    u8.wrap(n >> 48),
    u8.wrap(n >> 56),
  ]
}

// Whether it's one that a build could write.
pub spec fn Listing.is_valid(self) -> Bool {
  are_alphabetical(@assets)
    and (every asset in @order { asset < @assets.size })
    and every asset in 0..@assets.size {
      any held in @order { held == asset }
    }
}

// What a reader finds around the entries.
spec fn Listing.is_framed_in(self, bytes: [u8]) -> Bool {
  size = @entry_bytes().size + 20
  @has_room()
    and 28 <= size <= bytes.size
    and bytes.starts_with(magic.bytes)
    and bytes.le64(8) == size
    and bytes[..size - 4][16..] == @entry_bytes()
    and bytes.le32(size - 4) == crc.crc32_of(0, bytes[..size - 4])
}

proof fn is_framed(listing: Listing, bytes: [u8]) {
  require listing.is_at_start_of(bytes), bytes.size <= 1 << 56
  claim listing.is_framed_in(bytes)

  size = listing.entry_bytes().size + 20
  prove bytes[..size - 4] == listing.checked_bytes()
}

pub proof fn holds_for_longer(listing: Listing, start: [u8], bytes: [u8]) {
  require listing.is_at_start_of(start), start.is_prefix_of(bytes)
  claim listing.is_at_start_of(bytes)
}
