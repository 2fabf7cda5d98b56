# Folded Inside the Envelope

This is a paper-folding puzzle that runs in a web page. A square sheet has been folded two to five times and sealed in an envelope. You punch holes through it, work out the folds from where the holes turn up, and then use those folds to cut a snowflake. The page is written in Stet, and has no server. SPEC.md is the brief that it was built from.

## Run it, and solve Note 1

You need `stet`, and Node 22.15 or later. Run this command in the project's top folder:

    stet run --watch

1. Open <http://127.0.0.1:8080/?envelope=note-1>. If you've played Note 1 before, use a private browser window.
2. On the envelope, click the spot in column G and row 6, which is called G6. The flat copy shows holes at D6, G6, D7 and G7. So one crease runs between rows 6 and 7, and another between columns E and F.
3. Under the practice sheet, press the arrow that points up, and then **Fold**. The list says "Fold up, between 6 and 7".
4. Press the arrow that points right. Move the slider one step to the left, so that the list says "Fold right, between E and F", and press **Fold**.
5. Press **Check my folds**. The page says "Solved! Your folds match at every allowed spot."
6. Now cut the snowflake. Pick each of these shapes under your sheet, and click its spots. A shape shows its name when you point at it.

   | Shape | Spots |
   |-|-|
   | Round | H4, F6 |
   | Upright petal | F4, I6 |
   | Rising petal | G4, F5, G5, H5, G6 |
   | Level petal | F3, H6 |

7. Press **Open it out**. The page says "Just the snowflake that was asked for.", and you've earned three stars.

## How to play

There are four *levels*. A Note has two folds, a Letter three, a Parcel four and a Riddle five. Each level has 9,999 numbered envelopes, and each envelope is one game, in four steps.

1. **Punch** the envelope at one of its *spots*. The *flat copy* is the same sheet opened out, and shows the holes but no creases. A punch that meets no paper is a *miss*.
2. **Fold** the *practice sheet*, which is your own, by dragging it or with the arrows and the slider. Until you let go or press Fold, the fold is only *aimed*. The holes are traced on the sheet as dots, and the right folds bring each dot into its ring.
3. **Check** your folds. They're *accepted* if they'd give the same holes as the envelope's.
4. **Cut** the *request*, which is the snowflake that the page then asks for, and open it out.

The fewer punches you use, the more stars you earn. If you're stuck, press **Hint**, which may cost a star. While you're folding it gives the next fold, which **Follow** makes for you, and while you're cutting it marks a spot that's wrong. You can also *give up*, see the folds, and still cut the snowflake.

Each finished snowflake hangs in *the window*, a gallery at the foot of the page. The *status bar*, above the envelope, has the latest message and your score. A *move* is anything that you do in a game, such as a punch, a fold, a check, a hint or a cut. Your moves and snowflakes are saved in the browser.

## The rules

These add to SPEC.md. **The rules in bold must always hold,** whatever else is changed.

### Envelopes and sheets

- **Every link, saved game and snowflake from an earlier version means what it did, with the same request and stars.** So a numbered envelope keeps its sheet, even if that repeats another's. It's the same for everyone, and its link can be shared.
- **Nothing on the page tells about the folds before a punch, a check, a hint or giving up does, and a hint tells no more than its words.**
- The sheet has 12 by 12 cells, with a spot in the middle of each. A crease follows the grid or a diagonal of its cells, so only diagonal creases run through spots.
- A fold needs a spot's worth of paper on each side of its crease, in the envelope and on the practice sheet alike.
- Every envelope's sheet can be hit under the seal, and a fully symmetrical snowflake can be cut from it.
- A few Parcels and Riddles can be solved with fewer folds than their sheets have. The page says so in the same words on all of them, whether or not the player's folds would be accepted.

### Punching, folding and checking

- A punch on a crease is refused, and is free. Punching a spot a second time is free too.
- A punch leaves a fold aimed, and its answer shows until the aim next changes.
- Ctrl+Z calls off a fold that's being aimed. Otherwise it unfolds the last one. Flatten takes back all the folds at once, and has no undo.
- A check compares only the holes, and only at the *allowed spots*, where the envelope wouldn't refuse a punch. So a miss doesn't rule out a guess that has a crease at that spot.
- A wrong guess is free if an earlier punch already rules it out, and the page says which. Otherwise it counts as two punches, and makes one that shows the difference.
- That punch is at the spot with the most holes, of those where the guess is wrong. This tells a little more than the punch itself shows, but the player paid two for it.

### Cutting

- The request follows the player's accepted folds, so two players can be asked for different snowflakes from one envelope.
- If its design has too few holes, a plain snowflake of round holes is requested instead. That's only known to happen on Riddle 7736, with other folds than its own.
- Mend all takes back all the cuts at once, and has no undo.

### Stars

- *Par* is one more than the level's number of folds. Par or better earns three stars, up to three punches over par earns two, and more than that earns one. Giving up earns none.
- Each new hint takes one star, but never the last. It's listed and counted even when there's no star to take. Hints don't change the count of punches, par, or what a check costs.
- A hint with the same kept folds as an earlier one, or for the same spot, is a *repeat*, and is shown again for nothing.
- If the folds would be accepted as they stand, Hint just checks them, and if the cuts are right, it says so. Those presses are free, and aren't hints.

### Hints

Folds are *on track* if they'd be accepted, or if more folds could get them accepted within the level's number of folds in all. They needn't be the envelope's own. A *start* of some folds is the first few of them, from none to all.

- **A hint never drops a fold that's on track. From any folds or cuts, following hints always ends in accepted folds and the requested snowflake.**
- While folding, a hint keeps the longest start of the player's folds that's on track, and gives the next fold. That's the one that gets to accepted folds in the fewest more. Ties go by the arrows' order, and then to the smallest flap. If the kept folds would be accepted, the hint says to check them.
- Such a hint leaves the folds alone, and joins a list. Follow is free. It turns the sheet into that hint's kept folds and next fold, scrolls it into sight, and leaves any check to the player.
- Hint and Follow both call off a fold that's being aimed.
- While cutting, a hint names and marks the first spot of the folded sheet, row by row, whose cut is missing, unwanted or the wrong shape. If the sheet has been opened out, Hint folds it up again, so that the mark can be seen.
- A mark goes once its spot is right, and comes back for nothing if the spot goes wrong again. Several spots can be marked at once, so these hints are listed too, under the sheet. That list draws the shape that each hint names, and has no Follow.
- A hint should come within about a second on any envelope. A repeat after every wrong first fold should add no more than about a quarter of a second to opening a game, or to keeping up with it in another tab.

### "Hint" and "Free hint"

The Hint button has two labels. The label changes neither which hint is given nor its price.

- **Pressing "Free hint" never lowers the stars.** Plain "Hint" promises nothing, and may turn out to be free.
- Until an envelope has a hint, plain "Hint" asks first, and answering No changes nothing. "Free hint" never asks.
- The button reads "Free hint" on the last star, and after giving up. Otherwise, while cutting, it does so just when a press would be free.
- While folding, the label goes only by what the player has been shown, or it would tell for nothing whether their folds are on track. So before the first hint, if there's a star to lose, it reads "Hint" and asks even when the folds would be accepted. It tries out no further folds, and draws nothing from the order of ties or from which sheets the envelopes can have.
- It reads "Free hint" while folding when the punches and hints so far show that a press can only repeat a hint or accept the folds. That's so in two cases:
  - The folds give the same holes as some that a hint has shown would be accepted.
  - They begin with a listed hint's kept folds, and every longer start is known to be off track. The whole sequence needn't be, if it has the level's number of folds or more, since then it's either accepted or off track.
- A start is known to be off track if a hint has dropped it, or if it carries on from a dropped one within the level's number of folds. It also is if it has no folds to spare and doesn't explain a punch, or if it puts a punch's dot on a crease or on paper without that dot.
- The label keeps up with every move, a reload and other tabs, and ignores a fold that's being aimed. So that it remembers, a repeat is saved if it shows other folds to be off track while there's a star to lose.

### Saving

- **Trouble with one envelope's save never costs another's saved game.** If a move can't be read, its envelope opens as new, and keeps its snowflake. The damaged text is set aside, and isn't thrown away. The window's save is treated in the same way.
- **No move fails to save for lack of room without the player being told.** Each such move shows a warning, even if that was dismissed before. There's only ever one warning, and it goes once all is saved.
- Moves and snowflakes that there was no room for stay in their tab. Once there's room, its next move or change of envelope saves them all. If a finished game was saved and its snowflake never was, that's hung in the window at the next visit.
- The page remembers the last envelope, and the last one on each level.

### Several tabs

- **A tab in which no move is made never costs a move in another. Nor does opening, reloading or changing envelope, however they're timed.**
- Tabs share their games. A tab keeps up with the others with no press, whether or not there's room to save. It does so in the window, and on every envelope where it has no unsaved moves.
- A tab has *fallen behind* on an envelope if another has saved other moves there, which it hasn't heard of or which clash with its own unsaved ones. A move on that envelope, even Hint or Follow, isn't made. The tab says so, and shows the newer game. Its other envelopes go on as usual.

### Small screens

- From 320 px wide, every message shows in full without changing the status bar's height, and both of the Hint button's labels fit on one line.
- The Hint button keeps its size and the focus when its label changes.

## Limits

These are known, and are left as they are. Where one clashes with a rule above, it's an exception to that rule.

**The game**

- Paper has to stay inside the sheet's first square, even if a later fold would bring it back. So a few answers that give the right holes can't be folded, though SPEC.md accepts "any fold sequence".
- The easy levels repeat their folds. Note has only 28 different sheets, and Letter has 1,569.
- The folds follow from the envelope's number, so they aren't hidden from someone who runs the page's code, or who gives up in another browser.

**The browser**

- The page has only been tried in Chromium, and Stet's pages are experimental.
- "From 320 px wide" holds for the usual 16 px font. A larger font can make the page too wide for a phone.
- The browser has room for about 1,700 finished games.
- A browser has no lock on its storage, so **two moves made within a few milliseconds in two tabs may clash.** One is then lost with no warning, even on another envelope. A move is at risk from the press until it's saved, which can take about 0.05 seconds for the slowest hint, or with 1,600 saved games.
- A tab that hangs a missing snowflake as it opens may take down one that another tab has just hung. It puts that back a second later.
- If a save is damaged by a stray `]` between two moves, that game can open with just its first moves, and not as new.

**Earlier versions of the page**

- A version from before hints can't read a game in which Hint has been used. If it's still open in a tab, or is put back, it sets that game aside as damaged, and the envelope opens as new.
- Putting back one of the earliest versions sets the whole save aside if any game has a hint, and not just that game.
- An earlier version doesn't see which envelopes this one last visited. If moves or snowflakes found no room at first, it may not see those either, until this version has saved another move or hung another snowflake.
- A game that was saved before the button could read "Free hint" doesn't have its repeated hints. So the button may read "Hint" for a repeat, until it's pressed there again.
- A Riddle 7736 that the first version finished with six other folds now has another request, and opens unfinished.

## What's proved

Stet's compiler proves the statements below, for every envelope and every sequence of moves, in a game that's open in one tab. They're about the code in site/src/rules and saving.stet, and don't rule out a crash or a hang unless they say so. What a fold, a cut, a hint and a move do is defined apart from that code, in the four files of rules/ whose names end in `model`.

Two things are only tested throughout: that the page sends the right move and draws what the rules say, and that a saved game opens as it was left.

**Punching and folding**

- A punch makes exactly one hole in each layer beneath it, and no others. It's made at the spot that was asked for.
- A punch is refused just when a crease lies under it. A refused or repeated punch costs nothing, and any other costs one.
- The envelope always holds its puzzle's own sheet. Every punch that it has recorded is true of that sheet, and no later move removes or changes one.
- A guess is accepted just when it gives the same holes at every allowed spot. A wrong guess is free if an earlier punch rules it out. Otherwise it costs two, and makes a new punch that does.
- Every fold of every sheet moves paper, so those in the envelopes do too. Fold, Unfold and Flatten do just what they say.
- Par is one more than the number of folds. The stars go by the punches and the listed hints, as the rules say.

**Cutting**

- Cutting begins only with accepted folds, or by giving up. After that, the folds and the request don't change.
- Whichever folds were accepted, the request has 40 to 56 holes, is the same in all four mirrors and after every quarter turn, and can be cut from those folds in at most 11 cuts. That's checked for each design as it's made, and a plain snowflake of round holes replaces one that fails.
- No cut is on a crease or off the paper, and a cut leaves the other spots alone.
- The game ends just when the sheet that's handed in has the requested holes, in the requested shapes, whatever the order of the cuts.

**Hints**

- A hint keeps the longest start of the player's folds that's on track. Its next fold is the quickest way on to accepted folds, with ties broken as the rules say. The search for it always ends with an answer.
- Hint accepts the folds just when a check would. It never changes the folds, the cuts or the count of punches, and Follow makes just its hint's folds.
- A hint about cuts is for the first wrong spot, row by row, and says what the request needs there. The cuts are only called right when they are.
- Each hint is listed once, and no two have the same kept folds or the same spot, so none is paid for twice. The count of hints that's shown at the end of a game is only tested.
- From any folds, following hints gets to accepted ones, in at most the level's number of hints. From any cuts, doing as they say finishes the snowflake.
- A "Free hint" leaves the stars as they were.
- "Free hint" is always offered on the last star and after giving up. It's also offered straight after a press of Hint, unless that press accepted the folds. The other times that it's offered while folding are only tested.
- While cutting, a plain "Hint" always costs a star.
- A press is free when the folds would already be accepted, or the cuts are complete and right. A new hint for the next fold takes a star, unless it's the last, even if the folds are on track. That the page's own "How to play" says so is only tested.

**The secret**

- Until the player checks their folds or gives up, a game shows nothing of the secret but the answers to their punches and hints. Two envelopes of one level that get the same moves, and give the same answers, look alike apart from their numbers. That includes the order of the holes, the request, which stays empty, and whether "Free hint" is offered. What a check shows, whether by its own button or by Hint, isn't covered.
- The page gives up only for a player who has just said yes to a question. That it's the question "Open the envelope?" is only tested. This proof rests on Stet's experimental model of pages.

**Saving**

- A tab adds a game to its copy of the save just when that game carries on from the one that's there. No move in that copy is dropped.
- Two sets of games are merged one envelope at a time. A game that found no room at first is taken if it carries on from the saved one, which otherwise stands.
- The games that count as unsaved are just those that differ from the save.

Reading and writing the browser's storage is only tested. So is that each envelope is saved under a name of its own, that the warning shows, and that a tab keeps up with the others.

## What's checked in other ways

- The compiler lets only rules/game.stet make a puzzle's sheet or open its envelope, and of the page's code only session.stet can play a game. So the code that draws the page can't reach the folds by itself. The lines are in package.stet.
- The compiler lets the page write to storage only by making a move, hanging a snowflake, saving a visit, or adding an entry for what found no room earlier. That the last two leave the saved games alone is only tested. The claim is in app.stet.
- A new field of Game or Envelope doesn't compile until it's named in their `looks_like`, which is what the proofs of the secret compare.
- A puzzle has as many folds as its level says, can be hit under the seal, and has a plain snowflake. That's checked each time that its sheet is made, by code that tries again until it's so.

## What's only tested

Tests check the following, on chosen or generated cases.

- That making a sheet and designing its request finish without a crash, and that puzzles never change. slow/every_puzzle.stet plays all 39,996 to the end with their own folds, and compares a fingerprint of their folds and requests. It also finishes each by hints alone. test/some_puzzles.stet does that for one in twenty. Requests for other accepted folds are pinned for only four puzzles.
- That the page looks the same for two envelopes which the punches haven't told apart. The test compares the title, the text, every element of the body, and every attribute that app.stet or views/ names. It tries two Letters in seven scenes, three of them with a hint, and two Riddles in one. Two Notes show that the question before a hint is the same for right and wrong folds, and two more that the label is the same for a fold that's on track and one that isn't.
- That the Hint button has the label that the rules give it, and keeps its focus and its size, at 320 px and at 897 px, where it's narrowest.
- That plain "Hint" asks first and "Free hint" doesn't, that the words, marks and pictures match the hint, and that the arrows are on the page in the order that breaks ties. The search for a hint is also compared with a model that tries every fold, for the last two folds of generated puzzles.
- That the layers which are drawn are the ones that are punched, on generated folds.
- That opening, reloading or changing envelope costs another tab no move, snowflake or place. The test has the busy tab's writes land last, also with an unsaved move, a damaged save or a missing snowflake.
- That each kind of unsaved move shows one warning. That failed saves are made good and tabs keep up, on generated turns of two tabs, and that damage to one game spares the others, on generated damage.
- That the status bar keeps its height, for the long messages at six widths. It has room for three lines on a phone, so add any longer message to status.tests.
- That dragging, saving, links and two tabs at once work, that the window has every finished game, and all that the page shows. Page tests read back the holes, rings, dots, folds and scores, open saved games of each level, and play the example at the top.

Opening a game plays each saved hint again, and that includes the saved repeats. test/repeats.stet checks on 23 Riddles that a repeat after every wrong fold doesn't make that over 15 times slower. Times in seconds are only measured by hand. In Chromium the slowest hint, on Riddle 626, takes about 0.05 seconds, and the slowest repeats, on Riddle 3931, add about 0.1 in all.

### How the folds could still slip through

A leak has to get past both the compiler and the page test.

- The compiler and the proofs miss a private field that's made public, a new field that's named as `_` and not compared, and a new function or var by which the rules or session.stet pass the folds on.
- The page test misses a leak that only shows on other puzzles or in other scenes, such as after a paid wrong guess, on hover, in an animation or at another width. It doesn't read hidden text, the document's head apart from its title, attributes of `<html>` and `<body>`, or an attribute that's only named outside app.stet and views/. Nor does it look at the focus, the clipboard, storage, or how long a hint takes.

## Working on it

    stet prove           # proves the claims
    stet test --scripts  # runs the tests, some of which need Chromium
    stet release         # writes the site to site/dist

Links and saved games hold only a puzzle's number, so a change to how sheets are made or requests are designed changes what they mean. A save has only the presses of Hint and Follow, so the same goes for a change to which hint is given. After any change to site/src/rules, play every puzzle, which takes about 40 seconds on four cores:

    stet build slow/every_puzzle.stet && tmp/every_puzzle

### The code

| In site/src | What it has |
|-|-|
| rules/ | The game, with no vars or views. Read geometry, packet, envelope, search, clues and game, in that order. The models, the proofs, spoiling, secrecy, guidance and pricing never run |
| drawing/ | Layers, poses and outlines, as plain functions |
| session.stet, address.stet | The game that's being played, and the address that names it |
| folding.stet, workshop.stet, asking.stet | The fold in hand, the cutting, and taking a hint or giving up |
| news.stet, words.stet | The latest message and the punch that's picked out, and the words for each move |
| archive.stet, collection.stet, places.stet | The saved games, the window and the visits. archive.stet retries whatever is unsaved |
| saving.stet, shelf.stet, rehanging.stet | What a save holds, how tabs share an entry, and the hanging of missing snowflakes |
| views/ | The boards and panels, each with its own style sheet |

The page uses Stet's look, icons, tabs, dialogs, toasts, tooltips and shortcuts. It leaves out extra/undo, since Unfold only drops the last fold of a list, and a punch can't be taken back. The warning about unsaved moves isn't a toast, since the page can only take back a toast that has a second button.

### The tests

The page's tests are in site/src, with a file for each subject. Those of the browser's storage are in saving, two_tabs, failed_saves, damaged_saves and visits.tests. Three files have only helpers: reading.tests reads the page, playing.tests presses its buttons, and storing.tests sets up its storage. The rules' tests are beside the rules, and share rules/helpers.tests.

### The browser's storage

| Key | What it has |
|-|-|
| `progress` | Each envelope's moves. Only a move writes it |
| `collection` | The window's snowflakes. Only hanging one writes it |
| `progress.late.…` | A *late entry*, with unsaved moves that a change of envelope has saved without writing over anything. Every tab reads it, and the next move absorbs it |
| `collection.late.…` | The same for unsaved snowflakes, after a move or a change of envelope. The next snowflake to be hung absorbs it |
| `visited`, `visited.note` and so on | The last envelope, and the last on each level. Until these are there, the page goes by the visits that an earlier version kept in `progress` |
| `progress.unread`, `progress.unread.2` and so on | The text of a damaged save, which the next move sets aside. If there's no room for all of it, just the unreadable part is kept. `collection` has the same |
