# Dice in a Frozen Second

This is a puzzle game that runs in a web page. You're a waiter who has tripped on the cat, and time has stopped with seven dice in the air. You walk among them and tip them, so that when they land, each of three tables gets the combination that it ordered and leaves you a tip.

Each spill of the tray is a *course*, and an *evening* has seven, from the drinks to the dessert. Every move costs a *moment*, and you only have a few. A course's *par* is the fewest moves that serve all three tables. The aim is to take home as much as you can.

## Run it, and play a course

The game is written in Stet, whose pages are experimental. It needs Node 22.15 or later to build, and has only been tried in Chromium.

    stet run --watch

Open http://127.0.0.1:8080. The first time, you get the drinks of evening 1, with 8 moments and a par of 4. Wait for the dice to freeze, and then play it like this:

1. Press → twice. That tips die G, and die A turns with it, since they touch. The ruby table now has its run, for $20, and the jade table has its odd numbers, for $16.
2. Press ← twice. That tips die D until it shows the 4 that the gold table wants, for $8.
3. Press T to resume time. The dice land, and the line under the picture says "You served 3 of 3 tables, and earned $44. You carry 4 moments over to the next spill."
4. Press N to go on to the soup, with 13 moments.

| To | Press | Or click |
|-|-|-|
| step, or tip a die | an arrow key | a tile, a die beside you, or one of the four move buttons |
| undo a move, or all of the course's moves | Z, or R | Undo, or Rewind |
| ask for a hint | H | Hint |
| resume time, and then go on | T, and then N | Resume time, and then Next course |
| look back at the latest landed course | L | Look back |
| read the help | ? | the question mark |

## The rules

This is the only home of the rules. One that ends in *(proved)* is proved in full, and the others are at most tested.

### Dice and moves

- Every die is a true cube. It has each number from one to six, its opposite faces total seven, and it never becomes its mirror image. *(proved)*
- Each die is falling toward the table of its color. It tips away from you, so the face toward you comes up, and pointing at it shows which that is.
- A turn gives the same quarter turn to the pushed die and to those whose tiles share a side with its own, and doesn't pass on down a row. No die changes its tile or its table. A step turns nothing, and the waiter never shares a tile with a die. *(proved)*
- A click's walk turns no die, and ends on the chosen tile, or beside the die that's there. If one is found and can be paid for, it's taken whole, and otherwise it isn't begun. *(proved)*
- A walk is found whenever there is one, and is the shortest.
- Dice land only when time is resumed, and each table gets exactly the top faces of its own dice. Nothing but starting an evening changes them afterward, on the tables or in the bills. *(proved)*

### Moments and courses

- A step and a quarter turn each cost one moment, and the waiter is never in debt. Any move that stays on the floor is allowed while time is frozen and a moment is left. Until time resumes, an undo takes back just the last move, and refunds it. *(proved)*
- The next course starts with exactly the unused moments plus its own allowance. A waiter who plays every course at par can afford them all. *(proved)*
- The last two courses give fewer moments than their par, so you have to save for them. Each moment that's left at closing time is worth a dollar.
- Each evening from 1 to 9999 has the same spills for everyone.
- Every spill can be fully served in par, and no two of its orders read the same, since both are checked on every deal. No die hangs straight behind another. Dealing always ends, since it stops with an error after a limited number of drafts. *(proved)*
- No spill can be served in less than par, and every evening is dealt within that limit.
- Dealing holds up the page, though that's rarely noticed. The slowest is the drinks of evening 5428, whose 31,768 drafts take about 2.5 s. The slowest of the later courses takes about 0.5 s.

### Asking for a hint

- The maître d' suggests the shortest way to the highest tips, and its steps are numbered on the floor as a *trail*. Holding H asks only once.
- For as long as a hint is on offer, it fits the moments that are left, stays on the floor, and serves as many tables as it says. When it's given, it leads to orders that are worth more. The search that proposes it is only proved to end, so each hint is checked before it's shown, and no bad one gets past that check. *(proved)*
- If he finds nothing to suggest, that doesn't count as a hint, and he says that he asks no fee unless the course has had one.
- Asking again replaces a hint with a fresh one from where you stand, even if that one's search was cut short and it serves fewer tables. The old hint stays if he finds none, which takes a search that was cut short, a hint that's withheld, or one in the dessert that's no longer worth its moments.
- The search stops at 400,000 positions, so it can miss a best plan that's long. It did in 7 of 10,000 late-course rooms, after some random moves. If it stops there without a way to serve all three tables, he says that there may be a better plan, and to rewind and ask again. A hint that an early version saved has no such warning.

### The fee

- A course's *own tips* are the most that you had ready at one time before its first hint, even if you then undid those moves. They start at $0 in each course, and don't change after that hint. *(proved)*
- A course pays all that lands, unless a hint was asked for and given. Then it pays in full up to its own tips, and half of anything above them, however many hints you take. So a hint never takes tips that you found alone. *(proved)*
- The Hint button gives its price. Once you've taken a hint, a line under the orders shows what the course would pay, and the fee.
- Following a fresh hint to its end, with no other move, pays more after its fee than resuming time would have paid just before asking. In the dessert you also take home more, though each moment that it spends costs a dollar. This rests on the check that each hint has to pass. *(proved)*
- So in the dessert he suggests the best of the plans that pay, and breaking even isn't enough. If there's none, he says that he sees nothing worth the moments. Plans that are too long to pay aren't tried, and don't count as missed. A hint is only judged when it's given, and the moments' worth isn't counted in earlier courses or in practice.

### Keeping a hint

- In the game, a hint goes on to the same end while you follow it. A turn that it didn't suggest ends it, as does undoing a turn or resuming time. *(proved)*
- A step, a walk or an undone step keeps a hint, in the game and in practice. It still makes the same turns, ends on the same faces and keeps its warning, and neither your own tips nor the fee change. *(proved)*
- A kept hint begins with the walk that a click would take to the tile of its next turn, and goes on as before. So it may no longer be the shortest plan, or the best.
- A hint is *withheld* just while it's longer than the moments that are left. *(proved)*
- A withheld hint isn't shown, and the line under the picture says why. It comes back once enough steps are undone, but turning any die in the meantime ends it.

### Looking back

Once a course's dice are seen to land, you can look back at it, until another evening starts. Click its name in the header, or its row on the receipt. Its room is shown in sepia, with two *tracks*, Yours and Par, and it opens at the start of Yours. A course that was saved without its moves says so instead.

- Only a landed course can be looked back at. It has the moments that the course began with, and is lent the difference if those were fewer than par. Every track, and every hint on offer, fits those moments, and what's shown is always a place on the chosen track. *(proved)*
- **Yours** is the moves that stood when time resumed, and ends on exactly the faces that landed. *(proved)*
- **Par** serves all three tables in exactly par. That's checked each time that a look back opens, and a forged spill that has no such way is refused. The *verdict* says whether you played at par, stopped short on the way, or left it, and then names the first move that did. *(proved)*
- Par begins with as many of your moves as any such way can. The line under the picture gives the verdict, and the move that left par is marked in Yours.
- Choosing Yours or Par shows its start, and a click on a listed move jumps to just after it. Comma and period step back and forward, and P plays and pauses, as the buttons beside the tracks do. Play starts over if it's pressed at the end.
- A move or a hint starts **Practice** from the position shown, in place of any earlier practice. Yours and Par never change, and time never resumes. *(proved)*
- Practice is played like the game, but hints are free, and T and N do nothing. The moves that led there count as spent, and can be undone. When all three orders are ready, the line says how many moments that took, beside par.
- Practice stays beside the two tracks, and can be stepped through and played as they are. Choosing it returns to its last move. Choosing a track, or stepping or jumping along one, ends a hint.
- On Yours and Par, Undo and Rewind only step back. Neither starts a practice, and nor does a refused move, or asking when there's nothing better. Any of them pauses the track.
- Opening the course that's already open keeps its track, position, practice and hint. *(proved)*
- Doing that takes no time, and a track that's playing plays on. Opening an earlier course while a later one's dice fly or fall skips the rest of that animation.
- Escape or **Back to the evening** returns to the game, or to the receipt if you came from there, even by way of other look backs.
- Nothing in a look back changes the evening, its save or the best takings. It isn't saved, so reloading, starting an evening, or a change to the evening in another tab ends it.
- Finding Par holds up the page as a look back opens. That took about 0.4 s for the hardest of 3,000 desserts, after 65 moves.

### Starting an evening

- An evening is *in progress* if it's unfinished, and has a move standing, a hint taken or a course landed. Starting another replaces it only if you were asked, and agreed to lose it just as it stands. An untouched or finished one is always replaced. *(proved)*
- The question names the evening that would be lost, and its tips. Enter and Escape both keep the game. If another tab plays on while the question is open, a yes brings it up again.

### Saving

- The game is saved in the browser as you play, own tips included, and every tab shares it. A tab that hasn't yet heard of another's moves answers a request just by catching up, and asks before it starts an evening over them.
- In a save from before own tips were counted, a hinted course has none, and so pays half. An unhinted one in progress has the most that its saved moves had ready.
- A save is checked each time that it's read. It's ignored if a die isn't a true cube, the dice don't follow from the moves, the budget doesn't add up, a hint on offer doesn't fit, a withheld one does, either doesn't serve what it says, or a bill isn't what its moves led to.
- If the page opens on a save that can't be read, evening 1 starts, and the line under the picture says why until the first move. The save's text is kept under `evening.unread`. A page that's already open keeps its game. Damaged best takings start afresh, without a notice.
- Scores aren't to be trusted. A player can note the hints and replay the evening with no fee, and these edits to a save aren't noticed:
  - The spill or its orders can be changed, if the rest of the save agrees. Checking would mean dealing the evening again at each load.
  - The first version saved bills without their moves. Such a bill can have other faces, orders or moments spent, though it still needs seven dice on the three tables.
  - A fee can be removed once its hint has gone, and own tips and the best takings can be changed.

### The screen

- Clicks on the room are ignored while the tray is seen to fly, and with reduced motion they're taken at once. Resume time waits for those 1.5 s either way, so that a double click on Next course is harmless. Held arrows, Z, comma and period repeat.
- A click on a number of a hint's trail chooses a numbered tile, and turns no die, even where the number is painted over one. That's true of the ovals as picture/aim.stet places them. *(proved)*
- Each number is painted on the oval that takes its click, and walks to its own tile. It never covers a pip or takes a click on one, and neither the waiter nor a die hides it. A hint's numbers take a click even while they're hidden as a move plays out.
- Undo, Rewind and Hint keep their places and sizes through a course, with the price inside its button. They and the main button keep to the foot of the window, and if that's too short for the whole panel, the rest scrolls behind them.
- At 844 by 390 and at 375 by 667, the floor, the orders, the moments and the buttons all show without scrolling, and the four move buttons give way. A smaller screen may scroll the room out of sight, and its buttons may shift.
- One fault is known. If you start an evening while a look back is open, the dice that fly for those 1.5 s are the look back's. The right ones show once time freezes.

## What is proved, and what is only tested

    stet prove      # proves the claims
    stet test       # runs the tests, and the page's need Chromium
    stet release    # does both, and writes the site to site/dist

The rules that are marked above are proved for every input. Nearly all of those proofs are about what the code in rules/ does with each request, and none covers what the page shows. These are also proved, in app.stet, for every key, button and click:

- Only four small functions write to storage. They play a request, start an evening, keep the best takings and keep the mute setting.
- Only the chooser and the receipt can start an evening, and one is only given up after a yes to a question about it.
- No request goes to the saved game while a look back is open, and only one function opens a look back.
- The best takings are only written after time has resumed in the saved game.

The rest is only tested. That includes whether each key, button and click sends the right request, whether those four functions store the right thing, the evening's totals, and the fee that's shown. The main checks are these:

- **Which faces meet an order** is tested for every throw of up to five dice. Every proof about serving a table relies on this, including those about hints, tips and par.
- **Finding a hint** is compared with a search of every sequence of up to six moves, and so is admitting that a search was cut short. A dessert's hint is compared with a model that resumes time in every room within nine moves.
- **A kept hint's way back** is compared with a model that clicks its way to each turn. Practice is compared with the game, move for move.
- **Par** is compared with a plain search in three evenings. In their first four courses, the Par track is compared with a list of every way to par.
- **Dealing** is tested on the evening that needs the most drafts for each course. slow/every_evening.stet deals all 9999, and is run by hand, as its first lines say.
- **The page** is played through whole evenings, with two tabs, full storage and saves from earlier versions. Tests count the painted pips, check that each animation ends where the rules do, and watch the buttons on nine sizes of screen.

The scenery was only checked by eye, and nobody has listened to the sounds.

## The code

| In site/src/ | What it has |
|-|-|
| rules/ | The game as plain values, with its claims. Read it in the order die, scene, freeze, hint, attempt, bill, evening, request, look_back |
| rules/attempt.stet | How a hint is kept, in the game and in practice |
| rules/bill.stet, totals.stet, hint_pays.stet | A course's pay and fee, an evening's sums, and the proofs that a hint pays |
| app.stet | The page's outline, and the claims about all of its handlers |
| save.stet | The saved game, and the two ways to change it |
| game.stet | The evening on the page: resuming time, going on and starting another |
| looking.stet | The look back that's open |
| shown.stet | The room that's shown, which is the look back's or else the evening's, and the moves and hints in it |
| refusal, motion, pointer, keys, sound, overlay, records | The rest of the page's state |
| picture/ | The isometric view, the animations and the painting |
| views/ | The markup, its wording and its styles |
| ../layouts.css | The five layouts, and every style that depends on the window's size |

Tests are beside the file that they test. The page's tests of hints are in hints/, those of several tabs in tabs.tests, and those of small screens in layouts.tests. Their helpers are in helpers.tests, pixels.tests and rules/samples.tests.

The page uses Stet's look, icons, dialog, shortcuts, tooltips and data_table. It leaves three parts that might have fit. extra/undo keeps copies of a value outside the saved game, while an undo here is a rule that refunds a moment and has to outlast a reload. Toasts would cover the room or the buttons, so messages go in the line under the picture. widgets/tabs takes the left and right arrow keys, which here move the waiter, so the tracks are the look's segmented buttons.
