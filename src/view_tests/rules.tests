// The two pages of the rules.
import /src/app { App, new_game }
import /src/game { SwapRefusal, TakingBackRefusal }
import ./helpers/keyboard { escape, next_page, previous_page }
import ./helpers/reading { Area, key_row }
import ./helpers/window { Window, play_through, screen_after }

const whole_page = Area { top: 1, height: 22 }
const rules_text = Area { top: 6, height: 17 }

// The words of a page of the rules, on one line.
fn prose(screen: Str) -> Text { rules_text.read(screen).join(" ") }

test "the rules come first and fit the screen, and nothing is bought behind them" {
  rules = screen_after(App.new(1), "b")
  expect rules.contains("Stalls take ripe fruit, which turns soft after 4 steps.")
  expect rules.contains("Your last baskets are\nplaced for you.")
  expect rules.contains("adds to your orders, if you place baskets as advised.")
  expect not rules.contains("…")
  expect screen_after(App.new(1), "b\r").contains("For sale")
  expect screen_after(App.new(1), "\r?") == rules
}

test "the rules have a second page on swapping, which fits the screen and leads back like the first" {
  second = screen_after(App.new(1), next_page)
  expect second.contains("Once for each boat, you may pay 1 coin to swap")
  expect second.contains("opening price.") and not second.contains("…")
  expect second.contains("Press u to take back") and second.contains("would be rotten.")
  expect second.ends_with("\n← the auction enter play q quit")
  expect screen_after(App.new(1), "{next_page}{next_page}b as123u") == second
  expect screen_after(App.new(1), next_page + each(previous_page, "\r?"))
    == screen_after(App.new(1), "")
  expect screen_after(App.new(1), next_page + each("\r", escape, "?"))
    == screen_after(new_game(1), "")
}

test "every screen of a game offers the rules, which take no other key and lead back to it" {
  way_back = each("\r", "\x1b", "?")
  rules = whole_page.read(screen_after(App.new(0), ""))
  play_through(0, (sitting, screen) => {
    var window = Window(App { deal_number: 0, sitting })
    shown = window.press("?b a123nsu")
    expect whole_page.read(shown) == rules

    action = if sitting.phase is :finished { "back" } else { "play" }
    expect key_row.read(shown) == ["→ swapping and taking back enter {action} q quit"]
    expect window.press(way_back) == screen and screen.contains("? rules")
  })
}

test "in deal 58, u is refused once the pay has been spent, and the rules say so" {
  keys = "b\r2  bu"
  refused = screen_after(new_game(58), keys)
  expect refused.contains("You buy the lot for 15 coins.")
  expect refused.contains("\nYou can't repay 8 with only 2.\n")
  expect refused.contains("You have 2 coins") and refused.contains("Your baskets (5)")

  rules = prose(screen_after(new_game(58), "{keys}?{next_page}"))
  expect rules.starts_with("Once for each boat") and rules.ends_with("would be rotten.")
  expect rules.contains("You must still have the coins to repay") and not rules.contains("…")
}

// A new reason doesn't compile until it has its words here, or pass until the rules have them too.
test "the rules give every reason that taking back or swapping is refused" (
  taking_back: TakingBackRefusal,
  swapping: SwapRefusal,
) {
  rules = prose(screen_after(App.new(0), next_page))
  expect rules.contains(match taking_back {
    :not_in_hand => "the order leaves your hand"
    :rotten => "the basket would be rotten"
    :cannot_repay(_) => "You must still have the coins to repay"
  })

  expect rules.contains(match swapping {
    :auction_over => "until the last lot has gone"
    :already_swapped => "Once for each boat"
    :no_coin => "pay 1 coin to swap"
  })
}
