// The page tests play evening 1, whose first spill looks like this from above. North is up.
//
//     D w G A .      The ruby table wants a run from A, B and C, which show 3, 5 and 6.
//     . . . . .      The gold table wants a 4 from D, which shows 3.
//     . C . . .      The jade table wants odd numbers from E, F and G, which show 3, 3 and 2.
//     E . . . .
//     . . B . F
import json
import test_tabs { BrowserTab, css, open_tab, wait }
import ./rules/evening { Evening, EveningNumber }
import ./rules/request { Request, answer }

// Opens the page, and waits for time to freeze.
pub fn open_game() -> BrowserTab {
  tab = open_tab("/")
  tab.set_frame_rate(5)
  wait(2s)
  tab
}

pub fn coach(tab: BrowserTab) -> Text { tab.texts(css(".coach")).join("") }

pub fn moments(tab: BrowserTab) -> Text { tab.texts(css(".moments .left")).join("") }

pub fn described(tab: BrowserTab) -> List<Text> { tab.texts(css("#scene li")) }

// The direction of each move that the hint lists.
pub fn hinted(tab: BrowserTab) -> List<Text> {
  List.filled_by(
    tab.count(css(".coach li")),
    i => tab.name_of(css(".coach li:nth-child({i + 1}) .arrow")),
  )
}

// The hint's moves, each as the first letter of its direction.
pub fn spelling(tab: BrowserTab) -> Text { hinted(tab).map(name => name.first_bytes(1)).join("") }

pub fn hold(tab: BrowserTab, key: Str, repeats: Int) {
  tab.key_down(key)
  for _ in 0..repeats { tab.key_repeat(key) }
  tab.key_up(key)
}

// Presses the arrow key for each letter, which is the first of a direction's name.
pub fn play(tab: BrowserTab, moves: Str) {
  for move in moves.chars {
    tab.press(match move {
      'n' => "up"
      'e' => "right"
      's' => "down"
      else => "left"
    })
  }
}

// A move for each letter. At each space, time resumes and the next course begins.
pub fn requests_for(courses: Str) -> List<Request> {
  var requests = List<Request>()
  for letter in courses.chars {
    match letter {
      'n' => requests.push(:move(:north))
      'e' => requests.push(:move(:east))
      's' => requests.push(:move(:south))
      'w' => requests.push(:move(:west))
      else => requests.extend([:resume_time, :next_course])
    }
  }

  requests
}

// What a tab saves after these requests.
pub fn saved_after(requests: [Request], number: EveningNumber = 1) -> Text {
  var played = Evening(number)
  for asked in requests { _ = answer(edit played, asked) }
  json.encode(played)
}

// These are the moves for evening 90.
pub const six_courses_at_par = "ssne sssnww wseeess esnnewww wnnwwnnnn nenwwnenes"
