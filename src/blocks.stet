// Rounds a volume up to whole blocks. The layout is planned first, so the blocks can't change it.
import ./directory { volume_sectors }
import ./disc { sector_bytes }
import ./game { Game }
import ./layout { Layout }
import ./rules { padded_size }

// A block's size in sectors, from 2K to 1M.
pub type BlockSectors = Int where 1 <= it <= 512

// The fewest sectors that end the volume on a whole block.
pub fn padding_sectors(used: Int, block: BlockSectors) -> Int { used.round_up(block) - used }

pub data NoRoomToPad { needed: Int, available: Int, block: BlockSectors }

NoRoomToPad is Shown {
  fn text(self) -> Text {
    problem = "in whole blocks the volume needs {@needed} sectors, and the disc has {@available}"
    usable_bytes = (@available - @available % @block) * sector_bytes
    if usable_bytes == 0 { return problem }
    "{problem}. To plan for only its whole blocks, give --disc {usable_bytes >> 10}K"
  }
}

// The sectors that the volume takes with its padding. Fails if that's more than the disc has.
pub fn padded_sectors(game: Game, layout: Layout, block: BlockSectors) -> Int {
  claim fails == (padded_size(game.catalog, layout.order, block) > game.disc.sectors)
  claim if succeeds { result == padded_size(game.catalog, layout.order, block) }

  used = volume_sectors(game.catalog, layout.order)
  needed = used + padding_sectors(used, block)
  if needed > game.disc.sectors {
    fail NoRoomToPad { needed, available: game.disc.sectors, block }
  }

  needed
}
