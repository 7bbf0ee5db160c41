test "a game has the cards of the deal number that it's given" {
  number = each(0, 5, 4_294_967_295)
  expect App.new(u32(number)).sitting.game == Game.new(deal(number))
}
