# Dice in a Frozen Second

A puzzle game on a canvas. You're a waiter who has tripped on the cat, and time has stopped with seven dice in the air. Walk among them and tip them, so that each table gets the combination that it ordered when they land. An evening has seven spills, and the moments that you don't spend carry over.

    stet run --watch    # serves it at http://127.0.0.1:8080
    stet prove
    stet test           # the page's tests need Chromium
    stet release        # writes the site to site/dist

It's written in Stet, whose pages are experimental. It needs Node 22.15 or later to build, and has only been tried in Chromium.

## Playing

Click a tile to walk there, or a die beside you to tip it. The four buttons and the arrow keys do the same. A click anywhere on a number of a hint's trail walks to that number's tile, even where it's painted over a die. A die tips away from you, so the face toward you comes up, and pointing at it shows which that is. Press **Resume time** when you like what's on top.

The Hint button gives its price. It keeps its place and size through a course, as do Undo and Rewind. Once you've taken a hint, a line under the orders shows what the course would pay, and the fee.

In the dessert, each moment that a hint spends would have been worth a dollar. So there a fresh hint has to take home more than resuming time would, after its fee and its moments, and breaking even isn't enough. Among the plans that do, the maître d' suggests the shortest way to the highest tips. If he finds none, he says that he sees nothing worth the moments, and that doesn't count as a hint. A hint is only judged when it's given, and practice doesn't count the moments' worth.

Steps keep a hint, and so does undoing them. It then begins with a shortest walk to the tile from which its next turn is made, which is the walk that a click on that tile would take, and goes on as before. It ends if you turn a die in a way that it didn't suggest, undo a turn or resume time. Asking again replaces it with a fresh one from where you stand, for no further fee.

A hint always fits the budget. If the way back makes it longer than the moments that are left, it's *withheld*: it isn't shown, the line under the picture says why, and it comes back once enough steps are undone. Turning any die in the meantime ends it.

Z undoes a move, R rewinds the spill, H asks for a hint, T resumes time, N goes on, L looks back, and ? opens the help. Holding H asks only once. The game is saved in the browser as you play. Each numbered evening has the same spills for everyone.

## Looking back

Once a course's dice are seen to land, you can look back at it, until another evening starts. Click its name in the header, or its row on the receipt. L opens the latest landed course, as does the **Look back** button after each landing. A course that was saved without its moves says so instead. Opening the course that's already open changes nothing, and a track that's playing plays on.

A look back shows that course's room in sepia, with the moments that the course began with. If those were fewer than par, it lends the difference. It has two tracks:

- **Yours** is the moves that stood when time resumed. A look back opens at its start.
- **Par** serves all three tables in exactly par, and begins with as many of your moves as any such way can.

Choosing a track shows its start. Click a move in its list to jump to just after it. The comma and period keys step back and forward, and P plays and pauses, as the buttons beside the tracks do. The line under the picture says whether you played at par, stopped short on the way to it, or left it, and the move that left it is marked in Yours.

Making a move or taking a hint starts **Practice** from the position shown, in place of any earlier practice. The moves that led there count as spent, and can be undone. It's played like the game, but hints are free, and time never resumes, so T and N do nothing. Steps keep a hint here too, but choosing a track, or stepping or jumping along one, ends it. When all three orders are ready, the line says how many moments that took, beside par.

Escape or **Back to the evening** returns to the game, or to the receipt if you came from there. Nothing in a look back changes the evening, its save or the best takings. It isn't saved, so reloading, starting an evening, or a change to the evening in another tab ends it too.

## Where the brief was silent

- Each die is falling toward the table of its color. Dice turn in place, and never change tiles or tables.
- Dice touch if their tiles share a side. A turn reaches the dice that touch the pushed one, and doesn't pass on down a row.
- A step and a quarter turn each cost one moment. Undoing is free until time resumes.
- Every spill can be fully served in its par. The last two courses give fewer moments than that, so you have to save for them.
- A course's *own tips* are the most that you had ready at one time before its first hint, even if you then undid those moves. They start at $0 in each course, outlast a reload, and don't change after that hint.
- A hinted course pays in full whatever lands up to its own tips, and half of anything above them, however many hints you take. Asking when there's nothing better to suggest doesn't count as a hint, and the maître d' says that he asks no fee unless the course has had one.
- Asking again keeps the old hint if the maître d' finds no fresh one. That takes a search that was cut short, a hint that's withheld, or one in the dessert that's no longer worth its moments. A fresh one always replaces it, even if its search was cut short and it serves fewer tables.
- In a save from before own tips were counted, a hinted course has none, and so pays half. An unhinted one in progress has the most that its saved moves had ready.
- Each moment that's left at closing time is worth a dollar.
- An evening is *in progress* if it's unfinished, and has a move standing, a hint taken or a course landed. Starting an evening then asks first, and names the one that would be lost and its tips. Enter and Escape both keep the game. If another tab plays on while the question is open, a yes brings it up again.
- If the page opens on a save that can't be read, evening 1 starts, and the line under the picture says why until the first move. The save's text is kept under `evening.unread`. A page that's already open keeps its game.
- Clicks on the room are ignored while the tray is seen to fly, and with reduced motion they're taken at once. Resume time waits for those 1.5 s either way, so that a double click on Next course is harmless.
- On Yours and Par, Undo and Rewind only step back along the track. Neither starts a practice, and nor does a refused move, or asking when there's nothing better. Any of them pauses the track.
- Practice stays beside the two tracks, and choosing it returns to its last move. It can be stepped through and played as they are. Play starts over if it's pressed at the end.
- An earlier course can be opened while a later one's dice fly or fall, which skips the rest of that animation. Going from one look back to another doesn't change where Escape leads.
- At 844 by 390 and at 375 by 667, the floor, the orders, the moments and the buttons all show without scrolling the page. The four move buttons give way on such screens.
- Undo, Rewind, Hint and the main button keep to the foot of the window. If that's too short for the whole panel, the rest scrolls behind them.
- The numbers on a trail are never hidden by the waiter or a die, and never cover a pip. A hint's numbers take a click even in the moment that they're hidden while a move plays out.

## Limits

- Scores aren't to be trusted. A save can be forged, as described below, and a player can note the hints and replay the evening with no fee.
- A screen that's smaller than the two phone sizes, 844 by 390 and 375 by 667, may scroll the room out of sight. Its buttons may shift too.
- Damaged best takings start afresh, without a notice.
- Dealing holds up the page. That's rarely noticed, and lasts about 2.5 s at worst.
- Finding Par holds up the page as a look back opens. That took about 0.4 s for the hardest of 3,000 desserts, after 65 moves.
- The search for a hint stops at 400,000 positions, so it can miss a best plan that's long. It did in 7 of 10,000 late-course rooms, after some random moves. If it stops there without a way to serve all three tables, the maître d' says that there may be a better plan, and to rewind and ask again. In the game's dessert it doesn't try plans that are too long to pay, and those don't count as missed. A hint that an earlier version saved has no such warning.

## The rules that it keeps

These are proved, in site/src/rules/.

- **Every die is a true cube.** It has each number from one to six, its opposite faces total seven, and it never becomes its mirror image.
- **A turn moves the pushed die and those that touch it,** each by the same quarter turn, and nothing else. A step turns nothing, and the waiter never shares a tile with a die.
- **Dice land as they were left,** and only when time is resumed. Each table is given exactly the top faces of its own dice. Nothing but starting an evening changes them afterward, on the tables or in the bills.
- **The budget holds.** Each move costs one moment, and any move that stays on the floor is allowed while time is frozen and a moment is left. An undo takes back just the last move, and refunds it. The waiter is never in debt, and the next spill starts with exactly the unused moments plus its own allowance. A waiter who plays every course at par can afford them all.
- **A hint fits the moments that are left,** stays on the floor, and serves as many tables as it says, for as long as it's on offer. When it's given, it leads to orders that are worth more, before its fee. The search that proposes a hint is only proved to end, so each hint is checked before it's shown, and no bad one gets past that check.
- **A step, a walk or an undone step keeps a hint,** in the game and in practice. The hint still makes the same turns, ends on the same faces and keeps its warning. It's only withheld while it's longer than the moments that are left. Keeping it changes neither the course's own tips nor its fee.
- **In the game, a hint goes on to the same end while you follow it.** A turn that it didn't suggest ends it, as does undoing a turn or resuming time.
- **A hint never takes tips that you found alone.** Own tips start each course at $0, rise to whatever is ready until a hint is given, and never change otherwise. A course pays at least the lesser of what landed and its own tips, and never more than landed. It pays half of the rest if a hint was asked for and given, and otherwise all of it.
- **Following a hint to its end pays more,** after its fee, than resuming time would have paid just before asking. In the dessert you also take home more, though each moment that it spends costs a dollar. Both are about a fresh hint that's followed with no other move, and rest on the check that each hint has to pass. In an earlier course, the moments that a hint spends aren't counted.
- **A click's walk turns no die, and is taken whole or not at all.** It ends on the chosen tile, or beside the die that's there. If a walk is found and can be paid for, it's taken.
- **A click on a number of a hint's trail turns no die,** and chooses a numbered tile. That's proved in picture/aim.stet, of the ovals as it places them.
- **Starting an evening replaces one in progress only if the player was asked, and agreed** to lose it just as it stands. An untouched or finished one is always replaced.
- **Every spill can be fully served in par,** and no two of its orders read the same. Both are checked on every deal. No die hangs straight behind another. Dealing always ends, since it stops with an error after a limited number of drafts.
- **Only a landed course can be looked back at.** Yours is the moves that stood, and ends on exactly the faces that landed. The look back has the moments that the course began with, or par if that's more.
- **Par serves all three tables in exactly par.** That's checked each time that a look back opens, and a forged spill that has no such way is refused. The verdict names the first move at which Yours leaves Par, if there is one.
- **Every track, and every hint in practice, fits the look back's moments.** What's shown is always a place on the chosen track. A move or a hint starts a practice from there, Yours and Par never change, and time never resumes.

Those proofs cover what the rules do with each request, in rules/request.stet and rules/look_back.stet. They don't cover what the page shows. Six more claims, in app.stet, hold for every key, button and click:

- Only four small functions write to storage. They play a request, start an evening, keep the best takings and keep the mute setting.
- Only the chooser and the receipt can start an evening.
- An evening is only given up after a yes to a question about it.
- No request goes to the saved game while a look back is open.
- The best takings are only written after time has resumed in the saved game.
- Only one function opens a look back. It's proved, in looking.stet, that opening the course that's open keeps its track, position, practice and hint.

These are only tested.

- That those four functions store the right thing, and that each key, button and click sends the right request.
- That a held H searches once, and that held arrows, Z, comma and period repeat.
- What the question about losing an evening says, and which keys decline it.
- That the player is told of a save that couldn't be read.
- That a fresh hint is found when there is one, and is the shortest way to the best tips, unless the search was cut short. A kept hint may be neither the shortest nor the best. The search is compared with one that tries every sequence of up to six moves. A dessert's hint is compared with a model that resumes time in every room within nine moves, so a plan that pays isn't passed over.
- That a kept hint's way back is found, and is the walk that a click would take, and that an undo brings back a withheld one. Hints are compared with a model that clicks its way to each turn.
- That a hint goes on after its own turn in practice, what ends one there, and that Hint and H work while one is on offer.
- That the maître d' admits it when his search was cut short, and only then. That's compared in the same way, under small limits, and read from the page at the real one.
- That a landed course does open, and that Par shares as many of the player's moves as any way can. The first four courses of three evenings are compared with a list of every way to par.
- That opening the course that's open takes no time, and that opening another one works.
- That a look back waits until the dice are seen to land, what ends it, and playing and pausing its tracks.
- That Undo, Rewind and Hint stay put through a course, with the price inside its button, on nine sizes of screen.
- That the page fits the two phone sizes, and that a trail's numbers show and cover no pip.
- That a number is painted on the oval that takes its click, that the tile chosen is that number's own, and that a click on a pip still picks a die.
- That a walk is found when there is one, and is the shortest.
- That no spill can be served in less than par. Three evenings are compared with a plain search.
- That every evening is dealt within the limit. slow/every_evening.stet deals all 9999, and is run by hand, as its first lines say. The ordinary tests deal the one that needs the most drafts for each course. The slowest is the drinks of evening 5428, whose 31,768 drafts hold up the page for about 2.5 s in Chromium. The slowest of the later courses takes about 0.5 s.
- Which faces meet an order, for every throw of up to five dice. Every proof about serving a table relies on this, including those about hints, tips and par.
- The evening's totals, and the fee that's shown beside a course's pay.
- What the page shows. Tests count the pips that are painted on the dice and on their previews, check that each animation ends where the rules do, and play a whole evening to its receipt.
- Saving, including two tabs, full storage, saves from earlier versions, and the checks below. A tab that hasn't yet heard of another's moves answers a request just by catching up, and asks before it starts an evening over them.

A saved game is checked each time that it's read. It's ignored if a die isn't a true cube, the dice don't follow from the moves, the budget doesn't add up, a hint on offer doesn't fit, a withheld one does, either doesn't serve what it says, or a bill isn't what its moves led to. That doesn't stop someone from cheating in their own browser, since these edits aren't noticed:

- A different spill, or different orders, if the rest of the save agrees with them. Checking would mean dealing the evening again at each load.
- Other faces, orders or moments spent in a bill that has no moves with it, which is how the first version saved them. Such a bill still needs seven dice on the three tables.
- A fee that's removed once its hint has gone, or a change to a course's own tips or to the best takings.

The scenery was only checked by eye, and nobody has listened to the sounds.

## The code

| In site/src/ | What it has |
|-|-|
| rules/ | The game as plain values, with its claims. Read it in the order die, scene, freeze, evening, request, look_back |
| picture/ | The isometric view, the animations and the painting |
| save.stet | The saved game, and the two ways to change it |
| game.stet | All that the player can do, and the animations and messages that follow |
| looking.stet | The look back that's open, which game.stet shows and plays in place of the evening |
| motion, pointer, keys, sound, overlay, records | The rest of the page's state |
| views/ | The markup and its styles |

It uses Stet's look, icons, dialog, shortcuts, tooltips and data_table. It leaves three parts that might have fit. extra/undo keeps copies of a value outside the saved game, while an undo here is a rule that refunds a moment and has to outlast a reload. Toasts would cover the room or the buttons, so messages go in the line under the picture. widgets/tabs takes the left and right arrow keys, which here move the waiter, so the tracks are the look's segmented buttons.
