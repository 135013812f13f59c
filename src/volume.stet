// The file system, which reads a finished volume.
import io
import ./catalog { Catalog }
import ./directory { Damage, Listing }
import ./disc { Sectors, max_sectors, sector_bytes }
import ./layout { Layout }
import ./output { Written, put }
import ./rules {
  copy_in, directory_sectors, disc_sector, ends_soundly, has_every_asset, volume_size,
}

const chunk_bytes = 1 << 20

// The zeros after a volume have to be fewer than this.
const padding_limit_bytes = 1 << 20

pub type Volume {
  file: io.File,
  pub readonly catalog: Catalog,
  pub readonly layout: Layout,
  pub readonly sectors: Sectors,  // without any sectors of zeros that follow the last copy
}
  claim @layout.is_of(@catalog) and has_every_asset(@catalog, @layout.order)
  claim @sectors == volume_size(@catalog, @layout.order)

pub spec fn Volume.name(self) -> Str { @file.name }

pub type Fault =
  | damaged(Damage)
  | wrong_size(found: Int, sectors: Int)
  | bad_padding(found: Int, sectors: Int)
  | copies_differ(name: Text, first: Int, second: Int)

Fault is Shown {
  fn text(self) -> Text {
    match self {
      :damaged(damage) => damage.message
      :wrong_size(found, sectors) =>
        "it has {found} bytes, but its directory describes {sectors} sectors"
      :bad_padding(found, sectors) =>
        "{Fault.wrong_size(found, sectors)}, and the rest isn't all zeros"
      :copies_differ(name, first, second) =>
        "the copies of {name} at sectors {first} and {second} differ"
    }
  }
}

pub fn open(path: Path) -> Volume {
  claim never uses files except [files.read]
  claim if succeeds { result.name() == path.display() }

  // It finds the assets and the copies that the builder listed.
  claim every volume: List<u8> {
    every listing: Listing {
      if succeeds
          and io.holds(path.display(), volume)
          and listing.is_valid()
          and listing.is_at_start_of(volume) {
        result.catalog.assets == listing.assets and result.layout.order == listing.order
      }
    }
  }

  // It refuses a volume that's cut short, or is followed by anything but its padding.
  claim every volume: List<u8> {
    if succeeds and io.holds(path.display(), volume) { ends_soundly(volume, result.sectors) }
  }

  // Padding is never the reason that a volume is refused.
  claim every volume: List<u8> {
    if io.holds(path.display(), volume) {
      if (any read_directory(_) returned contents {
        sectors = volume_size(contents.catalog, contents.order)
        sectors <= max_sectors and ends_soundly(volume, sectors)
      }) {
        succeeds or fails io.Error
      }
    }
  }

  file = io.open(path)
  contents = read_directory(file) catch Damage(damage) { fail Fault.damaged(damage) }

  sectors = directory.volume_sectors(contents.catalog, contents.order)
  check_end(file, sectors)

  layout = Layout(contents.catalog, contents.order)
  Volume { file, catalog: contents.catalog, layout, sectors }
}

fn read_directory(file: io.File) -> directory.Directory {
  claim if succeeds { has_every_asset(result.catalog, result.order) }
  claim every volume: List<u8> {
    every listing: Listing {
      if succeeds
          and io.holds(file.name, volume)
          and listing.is_valid()
          and listing.is_at_start_of(volume) {
        result.catalog.assets == listing.assets and result.order == listing.order
      }
    }
  }

  prefix = file.read_exact(0, directory.size_prefix_bytes) else fail Damage.not_a_volume
  size = directory.declared_size(prefix)
  if size > file.size() { fail Damage.truncated }
  directory.decode(file.read_exact(0, size) else fail Damage.truncated)
}

// Fails unless the file has this many sectors, and then at most some whole sectors of zeros.
fn check_end(file: io.File, sectors: Int) {
  claim if succeeds { sectors <= max_sectors }
  claim every volume: List<u8> {
    if succeeds and io.holds(file.name, volume) { ends_soundly(volume, sectors) }
  }

  claim every volume: List<u8> {
    if io.holds(file.name, volume) and ends_soundly(volume, sectors) and sectors <= max_sectors {
      succeeds or fails io.Error
    }
  }

  found = file.size()
  if sectors > max_sectors { fail Fault.wrong_size(found, sectors) }

  end = sectors * sector_bytes
  if found < end or found - end >= padding_limit_bytes or found % sector_bytes != 0 {
    fail Fault.wrong_size(found, sectors)
  }

  padding = file.read_exact(end, found - end) else fail file.error(:changed)
  if padding.any(byte => byte != 0) { fail Fault.bad_padding(found, sectors) }
}

// Here sectors are counted from the start of the disc, where the directory is.
fn Volume.first_data_sector(self) -> Int { @sectors - @layout.sectors() }

pub fn Volume.sector_of(self, slot: Int) -> Int {
  claim result == disc_sector(@catalog, @layout.order, slot)

  @first_data_sector() + @layout.starts[slot]
}

// Returns the slot of the copy to open, if the head is on this sector.
pub fn Volume.nearest(self, asset: u32, head: Sectors) -> Int {
  claim @layout.order.get(result) == asset
  claim every other, held in @layout.order {
    own = (disc_sector(@catalog, @layout.order, result) - head).abs()
    others = (disc_sector(@catalog, @layout.order, other) - head).abs()
    held != asset or own < others or (own == others and other <= result)
  }

  @layout.nearest(asset, head - @first_data_sector())
}

// Passes a copy's bytes to `add`, a chunk at a time. For the claim's sake, it also returns them.
pub fn Volume.read(self, slot: Int, add: fn([u8]) fails io.Error) -> Written {
  claim never uses files except [files.read, add]
  claim every volume: List<u8> {
    if succeeds
        and io.holds(@name(), volume)
        and copy_in(volume, @catalog, @layout.order, slot) is some(bytes) {
      result == bytes
    }
  }

  var written: Written = proof_only([]), offset = 0
  while offset < @bytes_in(slot) {
    invariant every volume: List<u8> {
      if io.holds(@name(), volume)
          and copy_in(volume, @catalog, @layout.order, slot) is some(bytes) {
        written == bytes[..min(offset, bytes.size)]
      }
    }

    put(@chunk(slot, offset), edit written, add)
    offset += chunk_bytes
  }

  written
}

// Compares every duplicate with its asset's first copy.
pub fn Volume.check_copies(self) {
  for number, asset in @catalog.assets {
    slots = @layout.slots_of(u32(number))
    if slots.size == 1 { continue }

    for offset in 0..asset.bytes by chunk_bytes {
      expected = @chunk(slots[0], offset)
      for slot in slots[1..] {
        if @chunk(slot, offset) != expected {
          fail Fault.copies_differ(asset.name, @sector_of(slots[0]), @sector_of(slot))
        }
      }
    }
  }
}

fn Volume.bytes_in(self, slot: Int) -> Int { @catalog.assets[@layout.order[slot]].bytes }

fn Volume.chunk(self, slot: Int, offset: Int) -> List<u8> {
  proved require 0 <= offset
  claim every volume: List<u8> {
    if succeeds
        and io.holds(@file.name, volume)
        and copy_in(volume, @catalog, @layout.order, slot) is some(bytes) {
      bytes.slice(offset, min(offset + chunk_bytes, bytes.size)) == result
    }
  }

  size = min(@bytes_in(slot) - offset, chunk_bytes)
  @file.read_exact(@sector_of(slot) * sector_bytes + offset, size) else fail @file.error(:changed)
}
