# Dice in a Frozen Second

A puzzle game on a canvas. You're a waiter who has tripped on the cat, and time has stopped with seven dice in the air. Walk among them and tip them, so that each table gets the combination that it ordered when they land. An evening has seven spills, and the moments that you don't spend carry over.

    stet run --watch    # serves it at http://127.0.0.1:8080
    stet prove
    stet test           # the page's tests need Chromium
    stet release        # writes the site to site/dist

It's written in Stet, whose pages are experimental. It needs Node 22.15 or later to build, and has only been tried in Chromium.

## Playing

Click a tile to walk there, or a die beside you to tip it. The four buttons and the arrow keys do the same. A die tips away from you, so the face toward you comes up, and pointing at it shows which that is. Press **Resume time** when you like what's on top.

Z undoes a move, R rewinds the spill, H asks for a hint, T resumes time, N goes on, and ? opens the help. The game is saved in the browser as you play. Each numbered evening has the same spills for everyone.

## Where the brief was silent

- Each die is falling toward the table of its color. Dice turn in place, and never change tiles or tables.
- Dice touch if their tiles share a side. A turn reaches the dice that touch the pushed one, and doesn't pass on down a row.
- A step and a quarter turn each cost one moment. Undoing is free until time resumes.
- Every spill can be fully served in its par. The last two courses give fewer moments than that, so you have to save for them.
- Hints cost half of that course's tips, however many you take. If there's nothing better to suggest, there's no fee.
- Each moment that's left at closing time is worth a dollar.

## The rules that it keeps

These are proved, in site/src/rules/.

- **Every die is a true cube.** It has each number from one to six, its opposite faces total seven, and it never becomes its mirror image.
- **A turn moves the pushed die and those that touch it,** each by the same quarter turn, and nothing else. A step turns nothing, and the waiter never shares a tile with a die.
- **Dice land as they were left.** Each table is given exactly the top faces of its own dice, and no move or undo changes anything once time has resumed.
- **The budget holds.** Each move costs one moment, the waiter is never in debt, and the next spill starts with exactly the unused moments plus its own allowance. Playing at par is always affordable.
- **A hint fits the moments that are left,** for as long as it's on offer. When it's given, it stays on the floor, serves as many tables as it says, and ends with orders that are worth more, before its fee. The search that proposes hints isn't proved, so these are checked on every call, and the proof is that no hint gets past the check.

These are only tested.

- That a hint is found when there is one, and is the shortest way to the best tips. The search is compared with one that tries every sequence of up to six moves. It stops after 400,000 positions, so from a badly scrambled room it can miss the best plan.
- That a half-followed hint still leads where it promised, and that each spill's par is right.
- Which faces meet an order, the sums of tips, and the walk that a click takes.
- What the page shows. Tests count the pips that are painted on the canvas, check that each animation ends where the rules do, and play a whole evening to its receipt.
- Saving, including two tabs, full storage, and a saved game that has been tampered with.

The scenery was only checked by eye, and nobody has listened to the sounds.

## The code

| In site/src/ | What it has |
|-|-|
| rules/ | The game as plain values, with its claims. Read it in the order die, scene, freeze, evening |
| picture/ | The isometric view, the animations and the painting |
| game.stet | The saved game, and all that the player can do to it |
| motion, pointer, keys, sound, overlay, records | The rest of the page's state |
| views/ | The markup and its styles |

It uses Stet's look, icons, dialog, shortcuts, tooltips and data_table. It leaves two parts that might have fit. extra/undo keeps copies of a value outside the saved game, while an undo here is a rule that refunds a moment and has to outlast a reload. Toasts would cover the room or the buttons, so messages go in the line under the picture.
