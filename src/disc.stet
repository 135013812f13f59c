// The simulated disc, which is one long row of sectors.

pub const sector_bytes = 2048

// A sector's number fits in 32 bits, so a disc can hold up to 8 TiB.
pub const max_sectors = (1 << 32) - 1

pub type Sectors = Int where 0 <= it <= max_sectors
pub type ByteCount = Int where 0 <= it <= max_sectors * sector_bytes
pub type Nanoseconds = Int where it >= 0

pub data Disc {
  sectors: Sectors,
  seek: Nanoseconds,      // to move the head at all
  travel: Nanoseconds,    // for each sector that it crosses, in either direction
  transfer: Nanoseconds,  // to read one sector
}

pub fn Disc.seek_time(self, distance: Int) -> Int {
  if distance == 0 { 0 } else { @seek + @travel * distance }
}
