import ./disc { Disc }
import ./layout { alphabetical }
import ./model { Loop, model_time }

// With one level and no travel time, a run attracts no other reads, so the estimate has no excuse.
test "an offer to a level that repeats itself saves just what it says" (level: Loop, spare: u8) {
  roomy = level.game()
  layout = alphabetical(roomy.catalog)
  game =
    Game(roomy.catalog, roomy.traces, Disc { ..roomy.disc, sectors: 1 + layout.sectors() + spare })
  for offer in best_offers(game, layout, 0) {
    expect offer.saving
      == model_time(game, layout.order) - model_time(game, order_with(game, layout, [offer]))
  }
}
