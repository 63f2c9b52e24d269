# Reviews

## 2027-01-08, at 1eca48d

I played the built page in Chromium. Moves are written as letters: n, e, s and w, for north, east, south and west.

### Bugs

**1. In the dessert, following a hint can leave the player poorer.**

- Input: play evening 1's first six courses by `eeww`, `esewse`, `ssswnwn`, `swswnwnw`, `enwswswns` and `ennnweesss`. In the dessert go `wnnnwwwww`, which has $46 ready and 12 moments left. Take the hint, which is `eennnseee`, follow it, and resume time.
- Right answer: the player takes home more than the $326 that resuming without the hint gives, or else isn't offered that hint. README.md says that following a hint pays more than resuming time would have just before asking, and that each moment left at closing is worth a dollar.
- What it did: the receipt says "You take home $321". The hint added $4 after its fee, and spent $9 of moments. The line under the orders only went from $46 to $50, so it looked like a gain. Evening 90's dessert does the same after `nnnnennee`, with $316 against $318.
- The course's tips do rise, and that's all that the claim says. If the owner meant no more by "pays", this is a rule to explain to the player.

**2. Holding H down can freeze the page for over a minute.**

- Input: play evening 90's first six courses by `ssne`, `sssnww`, `wseeess`, `esnnewww`, `wnnwwnnnn` and `nenwwnenes`. In the dessert go `ee`, hold H, let go, and press an arrow key. The key repeated 30 times a second, after half a second.
- Right answer: the page answers in about the 0.8 s that one press takes. Nothing has moved, so the hint is the same each time.
- What it did: the arrow key was answered 10 s after a hold of 1 s, 31 s after a hold of 2 s, and 69 s after a hold of 4 s. It takes a hard room. After just `e`, a hold of 2 s cost about 2 s, and at the start of evening 1's dessert it cost under 0.1 s.

### For the owner to decide

README.md or the ticket allows the first three, but each can hurt a player.

- **Should asking again swap a hint for a worse one?** In evening 90's dessert, go `eew` and take the hint, which serves 3 tables. Go `e`. It still serves 3, in 16 of the 17 moments left. Press H, and it's replaced by one that serves 2. Undo doesn't bring the first one back.
- **Should a withheld hint be so easy to lose?** In evening 1's drinks, go `snsn`, take the hint for 3 tables, and go `s`. The line says to undo "or ask again". Asking gives a hint for 2 tables, and that's the one left after Undo, though 3 fit again. Going `ne` in place of asking ends the hint too, though that's the very turn that it suggested. And with no moments left, the line doesn't say that a hint is withheld.
- **Should a kept hint say when undoing has made a better one possible?** In the drinks, go `snsnsn`, take the hint, and rewind. With all 8 moments back, he still says "You can serve 2 of 3 tables", with no warning, though 4 moments serve all 3.
- **Should the Hint button stay where it is?** It shrinks when its price goes, and Rewind takes the left third of its place. In the drinks, go `ee`, and click that part twice, a second or two apart. The second click rewinds, which ends the hint and leaves the fee. A quick double click or double tap is harmless.

### What I tried that held

- 6,300 random keys, clicks on the room, undos, rewinds, hints and reloads, over 12 whole evenings and a practice of each course. After each one, the dice, the moments, the kept or withheld hint, its price and the pay matched a model that I wrote from README.md. So did each Par's length and faces, and each evening's takings. No look back changed the save.
- Two tabs, a save that was cut short, one that was replaced while the page was open, the three old saves, and full storage, which the page reports.
- A dessert with all 65 moments spent and then rewound, odd evening numbers, Caps Lock, Ctrl and Alt, and holding Enter on the main button.
- Double clicks on Hint, Undo, Next course, Look back, Count your tips, Next evening and the help's button. Every course of evenings 1 and 90 fits both phone sizes, with a hint, landed and in a look back.

I didn't try another browser, a screen reader or the sounds.

## 2027-01-08, at 58f370c

A second review of the same code, in Chromium, which looks where the first didn't. Moves are written as above.

### Bugs

Both are small. Neither loses money or a saved game.

**1. Clicking a number on the hint's trail can tip a die, and end the hint.**

- Input: play evening 1's drinks by `eeww`. In the soup, take the hint and follow its first three moves, `ese`. What's left is `wse`, and the trail's number 1 is painted just above die D. Click the lower half of that digit. At 1280 by 800 that's (392, 468), and at 375 by 667 it's a tap at (162, 247), one pixel under the digit's middle.
- Right answer: the waiter steps west onto tile 1, and the hint goes on as `se`, as it does for the digit's upper half. README.md says that a click on a tile walks there, and the number is what marks that tile. No part of the die shows under the pointer.
- What it did: he tipped D south, which spent a moment and ended the hint. Undo gives back the moment, but not the hint, so the player has to ask again.

**2. Holding L holds up the page, as holding H does in the first review.**

- Input: play evening 2166 by `wwwn`, `eenenn`, `wwnnees`, `wssesnes`, `seeenseee`, `wwswssenen` and `nswwwwsewwseee`. Once the dessert has landed, hold L, let go, and press the period key. The key repeated 30 times a second, after half a second.
- Right answer: the page answers in about the 0.1 s that one press takes, since that look back is already open.
- What it did: the period key was answered 0.9 s after a hold of 1 s, 2.7 s after a hold of 2 s, and 6.6 s after a hold of 4 s. That's one of the three hardest desserts in the first 4,000 evenings. In evenings 1, 54 and 90 there was no delay.

### For the owner to decide

- **Should L, or the open course's name, throw away a practice?** Land the drinks, press L, and go `sss`. Press L again, or click Drinks in the header. The Practice track is gone, with no question and no way to get it back. README.md doesn't say that opening the same course again does that.
- **Should a look back scroll its room out of sight on a small screen?** At 568 by 320, stepping through a track scrolls the page to the list of moves, and leaves only the floor's nearest corner showing. README.md promises only two larger sizes.
- **Should damaged best takings be replaced without a word?** If the text under `records` is cut short, the next finished evening starts a new list. The old text is kept under `records.unread`, but the player isn't told, as they are for a damaged evening.

### What I tried that held

- 1,274 courses of 182 random evenings from 1000 to 9999, against a search that I wrote. No spill could be served in less than par. Each fresh hint was the shortest way to the best tips, and each "nothing better" was true. No search was cut short. In all seven courses, Par shared as many of the player's moves as any way could, and the verdict was right.
- Those courses fit both phone sizes at the start, after asking for a hint, landed, in a look back and in practice. So did the notice of an unreadable save, and a hint's warning. At 375 by 667 the notice of full storage covers the buttons, until it's dismissed. Every button could be reached at 17 other sizes, from 320 by 568 to 2560 by 1440.
- 120 saves, made by playing builds of five earlier commits, from 4ff9df5 to b185b36. Each opened with the same moments and tips.
- Double clicks and double taps on Resume time, Cancel, Keep playing, Back to the evening and a row of the receipt. Holding T, N and ?. Keys while each dialog is open, Escape through a dialog over a look back, and keys after the focused button is disabled.
- A reload or a look back while the dessert falls, and the browser's Back button after another tab has played on.
- Tones start after a move, even if the first key was Escape, and none start while muted. The accessibility tree names the dice, the orders, the buttons and the hint's moves.

I didn't try another browser or a real screen reader, and I didn't listen to the sounds.
