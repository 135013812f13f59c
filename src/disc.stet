// The simulated disc, which is one long row of sectors.

pub const sector_bytes = 2048

// A sector's number fits in 32 bits, so a disc can hold up to 8 TiB.
pub const max_sectors = (1 << 32) - 1

pub type Sectors = Int where 0 <= it <= max_sectors
pub type ByteCount = Int where 0 <= it <= max_sectors * sector_bytes
