// All that the program remembers between keys: the game, and which screen is showing.
import ./cards { deal }
import ./game { BoardSlot, Game, player }
import ./pages { RulesPage }
import ./sitting { Sitting }

pub data App {
  deal_number: u32,
  sitting: Sitting,
  // The card that's chosen on the board, while the board is open.
  chosen_card: BoardSlot? = none,
  // The page that's being read, while the rules are open.
  rules_page: RulesPage? = none,
  is_confirming_quit: Bool = false,
}

// The first game opens with the rules.
pub fn App.new(deal_number: u32) -> App { App { ..new_game(deal_number), rules_page: :auction } }

pub fn new_game(deal_number: u32) -> App {
  App { deal_number, sitting: Sitting.new(Game.new(deal(deal_number))) }
}

// The number wraps, so that the highest deal is followed by deal 0.
pub fn App.next_game(self) -> App { new_game(@deal_number +% 1) }

// `board` is the table with the board open. The question on quitting can lie over any of these.
pub type Screen = rules(RulesPage) | results | board(BoardSlot) | table

pub fn App.screen(self) -> Screen {
  if @rules_page is some(page) { return :rules(page) }
  if @sitting.phase is :finished { return :results }
  if @chosen_card is some(at) { :board(at) } else { :table }
}

pub fn App.has_game_to_lose(self) -> Bool {
  game = @sitting.game
  (game.clock > 0 or game.has_swapped(player)) and @sitting.phase is not :finished
}

// Whether u would work now.
pub fn App.offers_take_back(self) -> Bool {
  @screen() is :table and not @is_confirming_quit and @sitting.can_take_back()
}
