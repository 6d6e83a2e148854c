// The orders that ration a village or the whole island. Whoever may switch may give them.
part of game

spec fn may_ration(game: Game, name: Str, village: Village, share: Share) -> Bool {
  supply = game.shift.supply(village)
  may_switch(game, name) and share != supply.share and supply.has_patience()
}

spec fn may_ration_island(game: Game, name: Str, share: Share) -> Bool {
  may_switch(game, name) and game.shift.can_ration_island(share)
}

// A ration sets that one share, or for the island, that of every village with patience left. No
// other order sets any, and none changes patience or the report.
spec fn rations_as_ordered(before: Shift, after: Shift, order: Order) -> Bool {
  every at, now in after.supplies {
    was = before.supplies[at]
    now.has_counts_of(was)
      and now.share == match order {
        :ration(village, share) if Int(village) == at => share
        :ration_island(share) if was.has_patience() => share
        else => was.share
      }
  }
}

spec fn has_same_light(before: Shift, after: Shift) -> Bool {
  every place: Place { after.is_connected(place) == before.is_connected(place) }
}

fn Game.ration(edit self, edit news: News, name: Str, village: Village, share: Share) {
  @check_may_switch(name)
  @shift.ration(village, share)
  news.push(
    if share == full_share {
      "{name} puts {village.title} back on full power."
    } else {
      "{name} rations {village.title} to {share}%."
    }
  )
}

fn Game.ration_island(edit self, edit news: News, name: Str, share: Share) {
  @check_may_switch(name)
  @shift.ration_island(share)
  news.push(
    if share == full_share {
      "{name} puts the island back on full power."
    } else {
      left_out.with_note("{name} rations the island to {share}%.", @shift.left_out(share))
    }
  )
}
