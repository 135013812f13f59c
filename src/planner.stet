// Chooses the layout. Each stage proposes a change, and a replay of the traces decides.
import ./chains { chained_order }
import ./directory { volume_sectors }
import ./game { Game }
import ./layout { Layout, alphabetical }
import ./replay { load_time }

pub data DoesNotFit { needed: Int, available: Int }

DoesNotFit is Shown {
  fn text(self) -> Text {
    "the assets and their directory need {@needed} sectors, and the disc has {@available}"
  }
}

pub fn plan(game: Game) -> Layout {
  plain = alphabetical(game.catalog)
  needed = volume_sectors(game.catalog, plain.order)
  if needed > game.disc.sectors { fail DoesNotFit { needed, available: game.disc.sectors } }

  chained = Layout(game.catalog, chained_order(game.traces, game.catalog.assets.size))
  if load_time(game, chained) <= load_time(game, plain) { chained } else { plain }
}
