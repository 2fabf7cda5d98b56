# Reviews

Both reviews' bugs have since been fixed. So have their points on the dismissed warning, the slow repeats and the words in How to play.

## 2027-01-09, at 1036dea

One bug was found. Everything was tried on the release build, in Chromium.

### Bug: opening an envelope in a second tab erases the moves made meanwhile in the first

**Input.**

1. On Riddle 343, take a hint. Then fold left between K and L, press Hint, and unfold. Do the same for nine more wrong first folds: left between J and K, I and J, H and I, and F and G, and up between 11 and 12, 10 and 11, 9 and 10, 8 and 9, and 7 and 8. These repeats are free.
2. Go to Note 1, and open `?envelope=riddle-343` in a second tab. Make no move there.
3. While that tab is loading, about 0.2 seconds in, punch G6 in the first.

**The right answer.** Note 1 keeps its punch. README.md says that trouble with one envelope's save never costs another's saved game, and that recording never loses a saved move. Its one exception was two tabs that save "within a few milliseconds".

**What it did.** The first tab shows "1 punch". Once the second has loaded, the first goes back to "0 punches" and "Punch the envelope to find them", with no warning. A reload doesn't bring the punch back. That happened in three tries of three. With a repeat after each of 56 wrong first folds, three punches made half a second apart were all lost, also in three of three.

Moves are at risk for as long as the second tab takes to open its game, so an ordinary game is exposed only briefly. These times run from that tab's first reading of the save to its first writing, on a four-core machine:

| The second tab opens | Time | A punch was seen to be lost |
|-|-|-|
| A new Note | 0.02 s | yes |
| Riddle 343, with one hint | 0.05 s | not tried |
| A finished Letter, with 500 snowflakes in the window | 0.13 s | not tried |
| Riddle 343, with 10 repeats | 0.4 s | yes |
| Riddle 343, with 56 repeats | 1.7 s | yes |

### For the owner to decide

README.md names all but the last of these.

- **Some right answers can't be folded.** The brief accepts any folds with the same holes, but paper may never leave its first square. On Parcel 5, these four give the same holes, by a separate model of folding: up and right along B1 to L11, down and right along D1 to A4, left between G and H, and down and left along B1 to L11. The page won't make the first, since its slider stops at A1 to L12. Two of the first 25 Parcels have such an answer, and none of the first 400 Letters.
- **Repeated hints make a game slow to open.** Riddle 343 with a hint after each of its 68 first folds opens in 2 seconds. A second tab on that game also freezes for nearly 2 seconds after a move in the first.
- **Two tabs that move at the same instant lose a move,** with no warning, even on different envelopes. That happened in 10 tries of 10, and in none of 10 when they were 5 ms apart.
- **"Mend all" doesn't ask, and has no undo.** One press beside "Open it out" removed all 11 cuts.
- **Notes repeat early.** Note 12 has Note 1's folds, so it can be solved from memory with no punches, for three stars.
- **How to play says that a hint is free "if nothing is wrong".** On Note 1, with the right first fold and nothing else, a hint takes a star. The words are only true once the folds or the cuts are complete.

### Tried, and found right

- 87 random games on all four levels, in two tabs and with reloads, against a separate model. That covered holes, rings, checks, costs, stars, the question before a hint, cuts, the result card and the window. None of some 1,400 presses of "Free hint" cost a star.
- All 39,996 puzzles reach accepted folds by hints. No Note or Letter takes fewer folds than its level says.
- Double clicks at seven window sizes, Enter held down, shortcuts and Back while a dialog is open, a dialog answered after another tab has solved the envelope, and a drag that ends off the sheet.
- Storage that's really full, storage that's blocked, and saves that are empty, cut short or have a stray `]`.
- Broken links, no. 9999, 63 folds in a row, all 144 spots punched, and 1,600 finished games, which open in under a second.

Other browsers weren't tried, nor were older versions of the page, whose limit the owner has accepted.

## 2027-01-09, at 06d3519

One small bug was found, which loses no move and no star. This review looked where the one above didn't: older versions, what follows a failed save, touch, and the browser's own settings. Today's page was tried as its release build, in Chromium.

### Bug: after a failed save, the label and the game stop following other tabs

**Input.**

1. Take a hint on Note 1, and open Note 1 in a second tab too. Both read "Free hint", with two stars.
2. In the first tab, go to Note 2, fill the browser's storage, and punch F6. It warns that it couldn't save. Go back to Note 1, and free the storage.
3. In the second tab, press Follow. Then press Hint, and follow that hint too.

**The right answer.** After the first Follow, both tabs show the fold and read "Hint". At the end, both have two folds, two hints and one star. The ticket and README.md say that the label keeps up with other tabs, with no exception. The unsaved punch is on another envelope, so it's no reason to fall behind on Note 1.

**What it did.** The first tab kept its flat sheet, one hint, two stars and "Free hint" throughout. Pressing "Free hint" there gave no hint. It said "Another tab had played on, so that move wasn't made.", and only then showed the newer game, with one star. That happened in three tries of three.

### For the owner to decide

- **Once the warning is dismissed, later unsaved moves get none.** With the storage full, punch on Note 1 and press Dismiss. Then punch F6 on Note 2: there's no warning, and after a reload the punch is gone. The warning only returns after a save has worked, which it may never do in a browser that has filled up.
- **Putting back an early version costs every game, not just the hinted one.** README.md says that a version from before hints sets "that game" aside, and 265dad5 does. But d0430f1 and 7eb93a5 set the whole save aside. With one hint on Note 1, a finished Letter 1 then opens as new, even back in today's page. Its snowflake stays in the window, and the text is kept under "progress.unread". A tab that's still open on one of those two versions loses no saved game, but warns that it can't save.
- **One game from the first version has come unfinished.** README.md says that every saved game from an earlier version keeps its request. At d0430f1, solve Riddle 7736 with these folds: up between 11 and 12, down between 5 and 6, right between A and B, up and right along A6 to G12, down and right along L1 to A12, and left between G and H. Cut its snowflake. Today that game says "The snowflake takes 10 cuts, and you've made 8.", and its cuts differ from the request at 48 spots. The request was changed on purpose, before the owner gave that rule, but README.md doesn't name the exception.
- **Larger text doesn't fit a phone.** With the browser's font at 20 px in place of 16, the page is too wide below 400 px, by 79 px at 320. At 24 px, "Free hint" also spills out of its button below about 360 px.

### Tried, and found right

- All 39,996 puzzles were opened in the browser. Their folds and requests match the fingerprints in slow/every_puzzle.stet, which runs only as native code. None took over a quarter of a second to open.
- 400 random saves open with the same folds, costs, stars, requests and cuts as in three versions from before hints. So do 400 more, with hints, in the version from before the label.
- The label after Back to a page that the browser had kept in memory, and in a tab that it had frozen.
- Dragging by touch, a second finger, a cancelled touch, and Escape or another tab's move in the middle of a drag. Double clicks and double taps on the dialogs' buttons and the main ones, at eight window sizes, made no stray punch, cut or paid hint.
- Storage with room for a game but not its snowflake, and storage that fills twice. With 1,600 finished games, a punch takes 0.05 seconds.
- A whole Parcel by keyboard alone, with reduced motion. High-contrast colors are playable, though some rulers are faint.
- Five messages at about 100 widths from 320 px, with the usual font. The status bar kept its height, and nothing overflowed.
- The saved picture's file, and the copied link.

Other browsers, a real phone and a screen reader weren't tried.
