// The page tests play evening 1, whose first spill looks like this from above. North is up.
//
//     D w G A .      The ruby table wants a run from A, B and C, which show 3, 5 and 6.
//     . . . . .      The gold table wants a 4 from D, which shows 3.
//     . C . . .      The jade table wants odd numbers from E, F and G, which show 3, 3 and 2.
//     E . . . .
//     . . B . F
import json
import test_tabs { BrowserTab, css, open_tab, wait }
import ./rules/evening { Evening }
import ./rules/request { Request, answer }

// Opens the page, and waits for time to freeze.
pub fn open_game() -> BrowserTab {
  tab = open_tab("/")
  tab.set_frame_rate(5)
  wait(2s)
  tab
}

pub fn coach(tab: BrowserTab) -> Text { tab.texts(css(".coach")).join("") }

pub fn moments(tab: BrowserTab) -> Text { tab.texts(css(".moments .left")).join("") }

pub fn described(tab: BrowserTab) -> List<Text> { tab.texts(css("#scene li")) }

// Presses the arrow key for each letter, which is the first of a direction's name.
pub fn play(tab: BrowserTab, moves: Str) {
  for move in moves.chars {
    tab.press(match move {
      'n' => "up"
      'e' => "right"
      's' => "down"
      else => "left"
    })
  }
}

// What a tab saves after these requests in evening 1.
pub fn saved_after(requests: [Request]) -> Text {
  var played = Evening(1)
  for asked in requests { _ = answer(edit played, asked) }
  json.encode(played)
}
