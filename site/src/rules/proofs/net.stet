// The proof that comparing two trades' simplest forms misses no player.
part of net

// If two trades differ, that shows for the poorest player, the richest, or one who has just more
// than the smaller payment.
proof fn few_players_tell_apart(one: Trade, other: Trade, limit: Count?) {
  claim if trade_alike(one, other, limit) {
    traded(0, one) == traded(0, other)
      and most_traded(one, limit) == most_traded(other, limit)
      and (one.spend == other.spend or most_traded(one, limit) == traded(0, one))
  }

  if not trade_alike(one, other, limit) { return }
  spec plenty = one.spend + other.spend + (one.at_most else 0) + (other.at_most else 0) + 1
  spec richest = limit else plenty
  spec just_over = min(min(one.spend, other.spend) + 1, richest)

  // These are the three players.
  prove leave_alike(one, other, limit, Purse { count: 0 })
  prove leave_alike(one, other, limit, Purse { count: richest })
  prove leave_alike(one, other, limit, Purse { count: just_over })
}

spec fn most_traded(trade: Trade, limit: Count?) -> Int? {
  full = limit else return trade.at_most
  traded(full, trade)
}
