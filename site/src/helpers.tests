// The page tests play evening 1, whose first spill looks like this from above. North is up.
//
//     D w G A .      The ruby table wants a run from A, B and C, which show 3, 5 and 6.
//     . . . . .      The gold table wants a 4 from D, which shows 3.
//     . C . . .      The jade table wants odd numbers from E, F and G, which show 3, 3 and 2.
//     E . . . .
//     . . B . F
import json
import test_tabs { BrowserTab, css, open_tab, wait }
import ./rules/evening { Evening, EveningNumber }
import ./rules/floor { Direction }
import ./rules/request { answer }

// Plays a script by the rules. The letters n, e, s and w are moves, and h, z and t do as those keys
// do. At each space, time resumes and the next course begins.
pub fn evening_after(script: Str, number: EveningNumber = 1) -> Evening {
  var played = Evening(number)
  for letter in script.chars {
    if letter == ' ' { _ = answer(edit played, :resume_time) }
    _ = answer(edit played, match letter {
      'n' => :move(:north)
      'e' => :move(:east)
      's' => :move(:south)
      'w' => :move(:west)
      'h' => :hint
      'z' => :undo
      't' => :resume_time
      ' ' => :next_course
      else => panic("a script has no such letter")
    })
  }

  played
}

pub fn saved_after(script: Str, number: EveningNumber = 1) -> Text {
  json.encode(evening_after(script, number: number))
}

// Each of these scripts leads to the start of the dessert.
pub const six_courses_untouched = " ".repeat(6)

pub table six_courses_at_par(number: EveningNumber) -> Str {
  1    => "eeww esewse ssswnwn swswnwnw enwswswns ennnweesss "
  4    => "wsse wnnnes eswwsss eseeeswn nnessneee snensswsww "
  6    => "nnww wwsses esssess nwwwwnww nswssesen ssesssnenw "
  10   => "ewse nwwsse nnwsess wssesnes wwnnweeee seeessenss "
  90   => "ssne sssnww wseeess esnnewww wnnwwnnnn nenwwnenes "
  else => panic("this evening hasn't been worked out")
}

// Five courses fall untouched, and all 56 moments go on the cheese.
pub const all_spent_on_cheese = " ".repeat(5) + "ew".repeat(28) + " "

// Two moves into evening 90's dessert, where the search for a hint reaches its limit.
pub const hard_dessert_of_90 = "{six_courses_at_par(90)}ee"

// Opens the page, and waits for time to freeze.
pub fn open_game() -> BrowserTab {
  tab = open_tab("/")
  tab.set_frame_rate(5)
  wait(2s)
  tab
}

// Opens the page where a script leaves the evening.
pub fn open_after(script: Str, number: EveningNumber = 1) -> BrowserTab {
  tab = open_game()
  store_save(tab, saved_after(script, number: number))
  tab
}

// The page takes this as another tab's save, unless it's one that it doesn't hear of.
pub fn store_save(tab: BrowserTab, text: Str, is_heard: Bool = true) {
  tab.store(:local, "evening", text, is_heard: is_heard)
}

pub fn reload_with(tab: BrowserTab, text: Str) {
  store_save(tab, text)
  tab.reload()
}

pub fn stored_save(tab: BrowserTab) -> Text {
  tab.stored(:local, "evening") else panic("nothing was saved")
}

// Presses an arrow key for each n, e, s and w, and its own key for any other letter.
pub fn play(tab: BrowserTab, letters: Str) {
  for letter in letters.chars {
    tab.press(match letter {
      'n' => "up"
      'e' => "right"
      's' => "down"
      'w' => "left"
      else => "{letter}"
    })
  }
}

pub fn hold(tab: BrowserTab, key: Str, repeats: Int) {
  tab.key_down(key)
  for _ in 0..repeats { tab.key_repeat(key) }
  tab.key_up(key)
}

// Resumes time, and waits for the dice to land. If no table is ready, that takes `is_giving_up`.
pub fn land(tab: BrowserTab, is_giving_up: Bool = false) {
  tab.press("t")
  if is_giving_up { tab.click("Let them fall") }
  wait(8s)
}

// Lands a course after these moves, and goes on to the next one, or to the receipt.
pub fn finish_course(tab: BrowserTab, moves: Str, is_giving_up: Bool = false) {
  play(tab, moves)
  land(tab, is_giving_up: is_giving_up)
  tab.press("n")
  wait(2s)
}

pub fn choose_evening(tab: BrowserTab, number: Int) {
  tab.click(css("header > button:not(.icon)"))
  tab.type("Number", "{number}")
  tab.click("Start")
}

pub fn coach(tab: BrowserTab) -> Text { tab.texts(css(".coach")).join("") }

pub fn moments(tab: BrowserTab) -> Text { tab.texts(css(".moments .left")).join("") }

pub fn described(tab: BrowserTab) -> List<Text> { tab.texts(css("#scene li")) }

// What each table offers, and whether its order is ready.
pub fn offers(tab: BrowserTab) -> List<Text> { tab.texts(css(".orders .tip")) }

// The receipt's tips, spare moments, takings and best takings.
pub fn sums(tab: BrowserTab) -> List<Text> { tab.texts(css(".receipt dd")) }

pub fn taken_home(tab: BrowserTab) -> Text { tab.texts(css(".receipt .total dd")).join("") }

// The moves that the hint lists, spelled as in a script.
pub fn hint_moves(tab: BrowserTab) -> Text {
  var letters = ""
  for place in 1..=tab.count(css(".coach li")) {
    name = tab.name_of(css(".coach li:nth-child({place}) .arrow"))
    if Direction.from_name(name) is none { panic("an arrow is named for its direction") }
    letters += name.first_bytes(1)
  }

  letters
}

// What it calls them, such as "Step" and "Tip G".
pub fn hint_labels(tab: BrowserTab) -> List<Text> { tab.texts(css(".coach li")) }

// The course that's being looked back at, or "" if there's none.
pub fn looked_at(tab: BrowserTab) -> Text { tab.texts(css(".banner strong")).join("") }

pub fn listed(tab: BrowserTab) -> List<Text> { tab.texts(css(".track li")) }

pub fn chosen(tab: BrowserTab) -> Text { tab.texts(css(".deck [aria-pressed=true]")).join("") }
