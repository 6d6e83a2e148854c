// The orders that ration a village or the whole island. Whoever may switch may give them.
part of game

fn Game.ration(edit self, edit news: News, name: Str, village: Village, share: Share) {
  @check_may_switch(name)
  @shift.ration(village, share)
  news.push(
    if share == full_share {
      "{name} puts {village.title} back on full power."
    } else {
      "{name} rations {village.title} to {share}%."
    }
  )
}

fn Game.ration_island(edit self, edit news: News, name: Str, share: Share) {
  @check_may_switch(name)
  @shift.ration_island(share)
  news.push(
    if share == full_share {
      "{name} puts the island back on full power."
    } else {
      "{name} rations the island to {share}%." + left_out_note(" ", @shift.left_out(share))
    }
  )
}
