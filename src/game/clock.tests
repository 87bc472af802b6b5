test "the lobby has no clock" {
  expect not table_of(["Ann", "Bob"]).is_due(MonotonicTime.distant_future())
}

test "slow players get one warning, and then the scene goes on with what it has" {
  start = Clock.monotonic()
  var game = ready_to_write()
  _ = game.type_in("Ann", "my soup is cold")
  expect game.tick_at(start + 39s).is_empty()
  expect game.tick_at(start + 40s).map(message => message.to) == ["Bob", "Cy"]
  expect game.tick_at(start + 59s).is_empty()
  expect seen_by("Bob", game.tick_at(start + 60s)).starts_with("Time's up!\n\nVOTE")

  // The vote has its own full minute.
  expect game.tick_at(start + 99s).is_empty()
  expect seen_by("Bob", game.tick_at(start + 120s)).contains("THE REVEAL")
}
