# Folded Inside the Envelope

A paper-folding puzzle. A square sheet has been folded two to five times and sealed in an envelope. You punch holes through it, work out the folds from where the holes turn up, and then use those folds to cut a snowflake.

1. **Punch** the envelope. The flat copy shows the holes, but no creases.
2. **Fold** the practice sheet by dragging it, or with the arrows and the slider. The holes are traced on it as dots, and the right folds bring each dot into its ring.
3. **Check** your folds. A wrong guess counts as two punches, and makes one that shows the difference. If an earlier punch already rules the guess out, you're told so for nothing.
4. **Cut** the requested snowflake, and open it out.

If you're stuck, press **Hint**. While you're folding, it keeps as many of your folds as it can and gives the next one, which **Follow** makes for you. While you're cutting, it names and marks the first spot that's wrong. When the button reads **Free hint**, pressing it won't cost a star. Plain **Hint** promises nothing.

Par is one more than the number of folds. Par or better earns three stars, up to three over earns two, and giving up earns none. Each new hint takes one star, but never the last. Each level has 9,999 numbered envelopes, though the easy levels repeat their folds. An envelope's folds are the same for everyone, so its link can be shared, but its request may differ. Games and snowflakes are saved in the browser.

    stet run --watch     # serves it at http://127.0.0.1:8080
    stet prove           # proves the claims
    stet test --scripts  # some of these need Chromium
    stet release         # writes the site to site/dist

## The rules

The brief is SPEC.md. These must always hold too:

- Every link, saved game and snowflake from an earlier version means what it did, with the same request and stars.
- Trouble with one envelope's save never costs another's saved game.
- Nothing on the page tells about the folds before a punch, a check, a hint or giving up does, and a hint tells no more than its words.
- A hint never drops a fold that's on track. From any folds or cuts, following hints always ends in accepted folds and the requested snowflake.
- Pressing "Free hint" never lowers the stars.
- A tab in which no move is made never costs a move in another. Nor does opening, reloading or changing envelope, however they're timed.
- No move fails to save for lack of room without the player being told.

These are the rules for hints.

- Folds are *on track* if they'd be accepted, or if more folds could get them accepted within the level's number of folds in all. They needn't be the envelope's own.
- A hint keeps the longest start of the player's folds that's on track, and gives the next fold: the one that gets to accepted folds in the fewest more. Ties go by the arrows' order, then to the smallest flap. If the kept folds would be accepted, it says to check them.
- It leaves the folds alone, and joins a list. Follow is free, and turns the sheet into that hint's kept folds and next fold. Both call off a fold that's being aimed.
- While cutting, a hint names and marks the first spot of the folded sheet, row by row, whose cut is missing, unwanted or the wrong shape. The mark goes once that spot is right. The list draws the shape that a hint names.
- If the folds would be accepted as they stand, Hint just checks them, and if the cuts are right, it says so. Those are free, and aren't hints.
- A hint with the same kept folds as an earlier one, or for the same spot, is shown again for nothing. Hints don't change the count of punches, par, or what a check costs.
- Until an envelope has a hint, plain "Hint" asks first. No changes nothing. "Free hint" never asks.
- Hint and Follow are moves, so they're saved, shared between tabs and refused like any other. A hint should come within about a second on any envelope.
- A repeat after every wrong first fold should add no more than about a quarter of a second, to opening a game or to keeping up with it.

These are the rules for the button's label. It changes neither which hint is given nor its price.

- It reads "Free hint" on the last star, and after giving up. A new hint is still listed and counted then.
- While cutting, it reads "Free hint" just when a press would be free.
- While folding, it goes only by what the player has been shown, or it would tell for nothing whether their folds are on track. So a plain "Hint" may turn out to be free. It reads "Free hint" when the punches and hints so far show that a press can only repeat a hint or accept the folds:
  - The folds give the same holes as some that a hint has shown would be accepted.
  - Or they begin with a listed hint's kept folds, and every longer start is known to be off track. The whole sequence needn't be, if it has the level's number of folds or more, since then it's either accepted or off track.
- A start is known to be off track if a hint has dropped it, or if it carries on from a dropped one within the level's number of folds. It also is if it has no folds to spare and doesn't explain a punch, or if it puts a punch's dot on a crease or on paper without that dot.
- The label keeps up with every move, a reload and other tabs, and ignores a fold that's being aimed. It's one button, which keeps its size and the focus, and both labels fit on one line from 320 px wide.

These are the choices that the requests for hints left open.

- Before the first hint, the button reads "Hint" and asks even if the folds would be accepted, unless there's no star to lose. Otherwise the label or the question would be a free check.
- The label doesn't solve the puzzle. It tries out no further folds, and draws nothing from the order of ties or from which sheets the generator makes.
- Hints about cuts are listed too, under the sheet and with no Follow, since several spots can be marked at once. A mark comes back, for nothing, if its spot goes wrong again.
- If the sheet has been opened out, Hint folds it up again, so that the mark can be seen. Follow scrolls the sheet into sight.
- A repeated hint is saved if it shows other folds to be off track while there's a star to lose, so that the label remembers.
- Follow on "Keep 2 folds. Then check." leaves the check to the player.

These are the choices that the brief left open.

- The sheet has 12 by 12 cells, with a spot in the middle of each. A crease follows the grid or a diagonal of its cells, so only diagonal creases run through spots.
- A fold needs a spot's worth of paper on each side of its crease. That goes for the practice sheet too.
- An *allowed spot* is one where the envelope wouldn't refuse a punch. Only holes are compared there, so a miss doesn't rule out a guess that has a crease at that spot.
- A few Parcels and Riddles can be solved with fewer folds than their sheets have. The page says so in the same words on all of them, whether or not the player's folds would be accepted.
- Punching a spot a second time is free.
- Ctrl+Z calls off a fold that's being aimed. Otherwise it unfolds.
- A punch leaves a fold aimed, and its answer shows until the aim next changes.
- Flatten and Mend all act at once, and have no undo.
- The generator only keeps sheets that can be hit under the seal, and from which a fully symmetrical snowflake can be cut.
- The request follows the player's accepted folds, so two players can be asked for different snowflakes. If the design has too few holes, a plain snowflake of round holes is requested instead. That's only known to happen on Riddle no. 7736, with other folds than its own.
- The punch that a wrong guess makes is at the spot with the most holes, of those where the guess is wrong. That hints at a little more than the punch itself shows, but the player paid two for it.
- From 320 px wide, every message shows in full without changing the status bar's height.
- Tabs share their games. A move in a tab that has fallen behind isn't made: the tab says so, and shows the newer game.
- Each move that there's no room to save shows a warning, even if that was dismissed before. There's only ever one, and it goes once all is saved.
- Moves that there was no room to save stay in their tab. Once there's room, its next move or change of envelope saves them all. If another tab has meanwhile saved other moves on one of those envelopes, the tab has fallen behind on that one alone.
- A tab keeps up with the others, with no press, in its window and on every envelope where it has no unsaved moves, whether or not there's room.
- Only a move writes "progress", which has the games. If it's a change of envelope that saves unsaved moves, they go in a new entry, "progress.late.…", which every tab reads and the next move absorbs. The window's "collection" has late entries too.
- The last envelope is kept under "visited", and each level's under "visited.note" and so on. Until those are there, the page goes by the visits that an earlier version kept in "progress".
- A move that can't be read costs only its own envelope, which opens as new and keeps its snowflake. At the next move, the damaged save's text is kept under "progress.unread", then "progress.unread.2" and so on. If there's no room for all of it, just the unreadable part is kept. The window's save is treated in the same way.
- A finished snowflake that there was no room to save is saved with the next move or change of envelope that has room, or else hung in the window at the next visit.

## Limits

These are known, and are left as they are. They're the exceptions to the rules above.

**The game**

- Paper has to stay inside the sheet's first square, even if a later fold would bring it back. So a few answers that give the right holes can't be folded, though SPEC.md accepts "any fold sequence".
- The easy levels repeat their folds. Note has only 28 different sheets, and Letter has 1,569.
- The folds follow from the envelope's number, so they aren't hidden from someone who runs the page's code, or who gives up in another browser.

**The browser**

- The page has only been tried in Chromium, and Stet's pages are experimental.
- "From 320 px wide" holds for the usual 16 px font. A larger font can make the page too wide for a phone.
- The browser has room for about 1,700 finished games.
- A browser has no lock on its storage, so **two moves made within a few milliseconds in two tabs may clash.** One is then lost with no warning, even on another envelope. A move is at risk from the press until it's saved, which can take about 0.05 seconds for the slowest hint, or with 1,600 saved games.
- A tab that hangs a missing snowflake as it opens may take down one that another tab has just hung. It puts that back a second later.
- If a save is damaged by a stray `]` between two moves, that game can open with just its first moves, and not as new.

**Earlier versions of the page**

- A version from before hints can't read a game in which Hint has been used. If it's still open in a tab, or is put back, it sets that game aside as damaged, and the envelope opens as new.
- Putting back one of the earliest versions sets the whole save aside if any game has a hint, and not just that game.
- An earlier version doesn't see where this one says that the player was. Nor does it see the moves and snowflakes that this one saved late, until this one has made another move or hung another snowflake.
- A game that was saved before the button could read "Free hint" doesn't have its repeated hints. So the button may read "Hint" for a repeat, until it's pressed there again.
- A Riddle 7736 that the first version finished with six other folds now has another request, and opens unfinished.

## What's proved

These hold for every puzzle and every sequence of moves, in a game that's open in one tab. They're about the code in site/src/rules and saving.stet, and don't rule out a crash or a hang unless they say so. What a fold, a cut and a hint do is defined apart from that code, in rules/model.stet, rules/request_model.stet and rules/hint_model.stet.

Two things are only tested throughout: that the page sends the right move and draws what the rules say, and that a saved game opens as it was left.

**Punching and folding**

- A punch makes exactly one hole in each layer beneath it, and no others. It's made at the spot that was asked for.
- A punch is refused just when a crease lies under it. A refused or repeated punch costs nothing, and any other costs one.
- The envelope always holds its puzzle's own sheet. Every punch that it has recorded is true of that sheet, and no later move removes or changes one.
- A guess is accepted just when it gives the same holes at every allowed spot. A wrong guess is free if an earlier punch rules it out. Otherwise it costs two, and makes a new punch that does.
- Every fold of every sheet moves paper, so the generator's do too. Fold, Unfold and Flatten do just what they say.
- Par is one more than the number of folds. The stars go by the punches and the listed hints, as described at the top.

**Cutting**

- Cutting begins only with accepted folds, or by giving up. After that, the folds and the request don't change.
- Whichever folds were accepted, the request has 40 to 56 holes, is the same in all four mirrors and after every quarter turn, and can be cut from those folds in at most 11 cuts. That's checked for each design as it's made, and a plain snowflake of round holes replaces one that fails.
- No cut is on a crease or off the paper, and a cut leaves the other spots alone.
- The game ends just when the sheet that's handed in has the requested holes, in the requested shapes, whatever the order of the cuts.

**Hints**

- A hint keeps the longest start of the player's folds that's on track. Its next fold is the quickest way on to accepted folds, with ties broken as the rules say. The search for it always ends with an answer.
- Hint accepts the folds just when a check would. It never changes the folds, the cuts or the count of punches, and Follow makes just its hint's folds.
- A hint about cuts is for the first wrong spot, row by row, and says what the request needs there. The cuts are only called right when they are.
- Each hint is listed once, and no two have the same kept folds or the same spot, so none is paid for twice. The count of hints on the result card is only tested.
- From any folds, following hints gets to accepted ones, in at most the level's number of hints. From any cuts, doing as they say finishes the snowflake.
- A "Free hint" leaves the stars as they were.
- "Free hint" is always offered on the last star and after giving up. It's also offered straight after a press of Hint, unless that press accepted the folds. The other times that it's offered while folding are only tested.
- While cutting, a plain "Hint" always costs a star.
- A press is free when the folds would already be accepted, or the cuts are complete and right. A new hint for the next fold takes a star, unless it's the last, even if the folds are on track. That How to play says so is only tested.

**The secret**

- Until the player checks their folds or gives up, a game shows nothing of the secret but the answers to their punches and hints. Two envelopes of one level that get the same moves, and give the same answers, look alike apart from their numbers. That includes the order of the holes, the request, which stays empty, and whether "Free hint" is offered. What a check shows, whether by its own button or by Hint, isn't covered.
- The page gives up only for a player who has just said yes to a question. That it's the question "Open the envelope?" is only tested. This proof rests on Stet's experimental model of pages.

**Saving**

- A tab adds a game to its copy of the save just when that game carries on from the one that's there. No move in that copy is dropped.
- Two sets of games are merged one envelope at a time. An unsaved or late game is taken if it carries on from the saved one, which otherwise stands.
- The games that count as unsaved are just those that differ from the save.

Reading and writing the browser's storage is only tested. So is that each envelope is saved under a name of its own, that the warning shows, and that a tab keeps up with the others.

## What's checked in other ways

- The compiler lets only rules/game.stet make a puzzle's sheet or open its envelope, and of the page's code only session.stet can play a game. So a view can't reach the folds by itself. The lines are in package.stet.
- The compiler lets the page write to storage only by making a move, hanging a snowflake, saving a visit or adding a late entry. That the last two leave the games' entry alone is only tested. The claim is in app.stet.
- A new field of Game or Envelope doesn't compile until it's named in their `looks_like`, which is what the proofs of the secret compare.
- A puzzle has as many folds as its level says, can be hit under the seal, and has a plain snowflake. That's checked on every call, by a generator that tries again until it's so.

## What's only tested

- That the generator and the designer finish without a panic, and that puzzles never change. slow/every_puzzle.stet plays all 39,996 to the end with their own folds, and compares a fingerprint of their folds and requests. It also finishes each by hints alone. The gate does that for one in twenty. Requests for other accepted folds are pinned for only four puzzles.
- That the page looks the same for two envelopes which the punches haven't told apart. The test compares the title, the text, every element of the body, and every attribute that app.stet or views/ names. It tries two Letters in seven scenes, three of them with a hint, and two Riddles in one. Two Notes show that the question before a hint is the same for right and wrong folds, and two more that the label is the same for a fold that's on track and one that isn't.
- That the button's label follows the promise, and keeps its focus and its size, at 320 px and at 897 px, where it's narrowest.
- That plain "Hint" asks first and "Free hint" doesn't, that the words, marks and pictures match the hint, and that the arrows are on the page in the order that breaks ties. The search is also compared with a model that tries every fold, for the last two folds of generated puzzles.
- That the layers which are drawn are the ones that are punched, on generated folds.
- That opening, reloading or changing envelope costs another tab no move, snowflake or place. The test has the busy tab's writes land last, also with an unsaved move, a damaged save or a missing snowflake.
- That each kind of unsaved move shows one warning. That failed saves are made good and tabs keep up, on generated turns of two tabs, and that damage to one game spares the others, on generated damage.
- That the status bar keeps its height, for the long messages at six widths. It has room for three lines on a phone, so add any longer message to status.tests.
- Dragging, saving, links, two tabs at once, that the window has every finished game, and all that the page shows. Page tests read back the holes, rings, dots, folds and scores, and open saved games of each level.

Opening a game plays each saved hint again, and that includes the saved repeats. test/repeats.stet checks on 23 Riddles that a repeat after every wrong fold doesn't make that over 15 times slower. Times in seconds were only measured by hand. Every Riddle was timed as native code, from a flat sheet and after each possible first fold, and then the slowest in Chromium. There the slowest hint, on no. 626, takes about 0.05 seconds. All the repeats add about 0.02 on no. 343, and 0.1 on no. 3931, where they're slowest.

## How the folds could still slip through

A leak has to get past both the compiler and the page test.

- The compiler and the proofs miss a private field that's made public, a new field that's named as `_` and not compared, and a new function or var by which the rules or session.stet pass the folds on.
- The page test misses a leak that only shows on other puzzles or in other scenes, such as after a paid wrong guess, on hover, in an animation or at another width. It doesn't read hidden text, the document's head apart from its title, attributes of `<html>` and `<body>`, or an attribute that's only named outside app.stet and views/. Nor does it look at the focus, the clipboard, storage, or how long a hint takes.

## The code

| In site/src | What it has |
|-|-|
| rules/ | The game, with no vars or views. Read geometry, packet, envelope, search, clues and game, in that order. The models, the proofs, secrecy.stet, guidance.stet and pricing.stet never run |
| drawing/ | Layers, poses and outlines, as plain functions |
| session.stet, folding.stet, workshop.stet | The state: the saved game, the fold in hand, and the cutting |
| saving.stet, shelf.stet, places.stet | What's kept in the browser, and how it's read and written |
| words.stet | What the page says about each move |
| views/ | The boards and panels, each with its own style sheet |

Links and saved games hold only a puzzle's number, so a change to the generator or the designer changes what they mean. A save has only the presses of Hint and Follow, so the same goes for a change to which hint is given. After any change to site/src/rules, run the full survey, which takes about 40 seconds on four cores:

    stet build slow/every_puzzle.stet && tmp/every_puzzle

The page uses Stet's look, icons, tabs, dialogs, toasts, tooltips and shortcuts. It leaves out extra/undo, since Unfold only drops the last fold of a list, and a punch can't be taken back. The warning about unsaved moves isn't a toast, since the page can only take back a toast that has a second button.
