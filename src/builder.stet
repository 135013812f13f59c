// Makes a volume from a folder of assets.
part proofs/builder

import io
import ./blocks { BlockSectors, padding_sectors }
import ./catalog { Asset, Catalog }
import ./directory { Listing, holds_for_longer }
import ./disc { ByteCount, sector_bytes }
import ./layout { Layout }
import ./output { Written, put }
import ./rules {
  are_copies_identical, are_zeros_from, copy_end, copy_in, copy_sectors, disc_sector, ends_soundly,
  padded_size, volume_size,
}

const chunk_bytes = 1 << 16

// Every file in the folder or below it is an asset, named by its path from there.
pub fn list_assets(folder: io.Folder) -> Catalog {
  var assets = List<Asset>()
  for entry in folder.walk(enter: _ => true) {
    if entry.stat.kind is :folder { continue }
    if entry.stat.kind is not :file { fail folder.error(entry.name, :not_file) }

    bytes = ByteCount.of(entry.stat.size) else fail folder.error(entry.name, :too_large)
    assets.push(Asset { name: entry.name, bytes })
  }

  Catalog(assets)
}

// Passes the volume to `add`, from start to end. For the claims' sake, it also returns all that it
// passed, so every call of `add` has to go through `put`.
//
// Each file is read only once, so its copies can't differ even if someone edits it meanwhile. That
// means that an asset is held in memory from its first copy until its last.
pub fn write_volume(
  folder: io.Folder,
  catalog: Catalog,
  layout: Layout,
  block: BlockSectors,
  add: fn([u8]) fails io.Error,
) -> Written {
  proved require layout.is_of(catalog)
  claim if succeeds {
    result.size == padded_size(catalog, layout.order, block) * 2048
  }

  claim if succeeds {
    Listing { assets: catalog.assets, order: layout.order }.is_at_start_of(result)
  }

  claim if succeeds { are_copies_identical(result, catalog, layout.order) }

  // It's whole blocks, with less than one block added, and only zeros follow the last copy.
  claim if succeeds { result.size % 2048 == 0 and result.size / 2048 % block == 0 }
  claim if succeeds {
    0 <= result.size / 2048 - volume_size(catalog, layout.order) < block
  }

  claim if succeeds and copy_end(catalog, layout.order, layout.order.size - 1) is some(end) {
    are_zeros_from(result, end)
  }

  // The file system accepts that padding.
  claim if succeeds { ends_soundly(result, volume_size(catalog, layout.order)) }

  // If a file doesn't change meanwhile, each of its copies has its bytes.
  claim never uses files except [files.read, add]
  claim every contents: List<u8> {
    every slot, number in layout.order {
      if succeeds and io.holds(folder.name_of(catalog.assets[number].name), contents) {
        copy_in(result, catalog, layout.order, slot) == contents
      }
    }
  }

  var written: Written = proof_only([])
  put(directory.encode(catalog, layout.order), edit written, add)
  spec header = written

  zeros = [u8(0); sector_bytes]
  var held = Map<u32, List<u8>>()
  spec var copies = List<List<u8>>()
  for slot, number in layout.order {
    invariant copies.size == slot and has_copies(written, catalog, layout.order, copies)
    invariant header.is_prefix_of(written) and are_alike(layout.order, copies, held)
    invariant if copy_end(catalog, layout.order, slot - 1) is some(end) {
      are_zeros_from(written, end)
    }

    invariant every contents: List<u8> {
      every done, bytes in copies {
        if io.holds(folder.name_of(catalog.assets[layout.order[done]].name), contents) {
          bytes == contents
        }
      }
    }

    asset = catalog.assets[number]
    slots = layout.slots_of(number)
    spec before = written
    spec held_before = held
    if slots.size == 1 {
      stream_asset(folder, asset, edit written, add)
    } else {
      if slot == slots[0] { held[number] = load_asset(folder, asset) }
      put(held[number], edit written, add)
      if slot == slots[slots.size - 1] { _ = held.swap_remove(number) }
    }

    // The rest of the pass only adds padding. The steps show that this copy matches the others.
    spec bytes = written[before.size..]
    prove written == before + bytes
    prove every done in 0..slot {
      if layout.order[done] == number { copies[done] == bytes }
    }

    prove bytes.size == asset.bytes by {
      if slots[0] < slot {
        prove copy_in(before, catalog, layout.order, slots[0]) == bytes
      }
    }

    prove every later in slot + 1..layout.order.size {
      if layout.order[later] == number { held.get(number) == bytes }
    }

    prove every other: u32 { other == number or held.get(other) == held_before.get(other) }
    put(zeros[..asset.sectors() * sector_bytes - asset.bytes], edit written, add)
    proof one_more_copy(before, written, catalog, layout.order, copies, bytes)
    spec copies = copies + [bytes]
  }

  padding = padding_sectors(directory.volume_sectors(catalog, layout.order), block)
  put(List.filled(padding * sector_bytes, u8(0)), edit written, add)

  proof holds_for_longer(Listing { assets: catalog.assets, order: layout.order }, header, written)
  written
}

fn stream_asset(
  folder: io.Folder,
  asset: Asset,
  edit written: Written,
  add: fn([u8]) fails io.Error,
) {
  claim if succeeds {
    written.size == old written.size + asset.bytes and (old written).is_prefix_of(written)
  }

  claim every contents: List<u8> {
    if succeeds and io.holds(folder.name_of(asset.name), contents) {
      written == old written + contents
    }
  }

  with_asset(folder, asset, file => put_chunks(file, asset.bytes, edit written, add))
}

fn put_chunks(file: io.File, size: ByteCount, edit written: Written, add: fn([u8]) fails io.Error) {
  claim if succeeds {
    written.size == old written.size + size and (old written).is_prefix_of(written)
  }

  claim every contents: List<u8> {
    if succeeds and io.holds(file.name, contents) {
      size <= contents.size and written == old written + contents[..size]
    }
  }

  var at = 0
  while at < size {
    chunk = read_part(file, at, min(size - at, chunk_bytes))
    put(chunk, edit written, add)
    at += chunk.size
  }
}

fn load_asset(folder: io.Folder, asset: Asset) -> List<u8> {
  claim if succeeds { result.size == asset.bytes }
  claim every contents: List<u8> {
    if succeeds and io.holds(folder.name_of(asset.name), contents) { result == contents }
  }

  with_asset(folder, asset, file => read_part(file, 0, asset.bytes))
}

// Fails if the file isn't the size that was planned for, since that would move all that follows it.
inline fn with_asset<T: Owned>(
  folder: io.Folder,
  asset: Asset,
  use: fn(io.File) -> T fails io.Error,
) -> T {
  file = folder.open(asset.name)
  file.fail_if_changed(() => {
    outcome = use(file)
    if file.read_exact(asset.bytes, 1) is not none { fail file.error(:changed) }
    outcome
  })
}

fn read_part(file: io.File, at: Int, size: Int) -> List<u8> {
  file.read_exact(at, size) else fail file.error(:changed)
}
