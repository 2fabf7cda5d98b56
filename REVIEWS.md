# Reviews

## 2027-01-09, at 1036dea

One bug was found. Everything was tried on the release build, in Chromium.

### Bug: opening an envelope in a second tab erases the moves made meanwhile in the first

**Input.**

1. On Riddle 343, take a hint. Then fold left between K and L, press Hint, and unfold. Do the same for nine more wrong first folds: left between J and K, I and J, H and I, and F and G, and up between 11 and 12, 10 and 11, 9 and 10, 8 and 9, and 7 and 8. These repeats are free.
2. Go to Note 1, and open `?envelope=riddle-343` in a second tab. Make no move there.
3. While that tab is loading, about 0.2 seconds in, punch G6 in the first.

**The right answer.** Note 1 keeps its punch. README.md says that trouble with one envelope's save never costs another's saved game, and that recording never loses a saved move. Its one exception was two tabs that save "within a few milliseconds".

**What it did.** The first tab shows "1 punch". Once the second has loaded, the first goes back to "0 punches" and "Punch the envelope to find them", with no warning. A reload doesn't bring the punch back. That happened in three tries of three. With a repeat after each of 56 wrong first folds, three punches made half a second apart were all lost, also in three of three.

Moves are at risk for as long as the second tab takes to open its game, so an ordinary game is exposed only briefly. These times run from that tab's first reading of the save to its first writing, on a four-core machine:

| The second tab opens | Time | A punch was seen to be lost |
|-|-|-|
| A new Note | 0.02 s | yes |
| Riddle 343, with one hint | 0.05 s | not tried |
| A finished Letter, with 500 snowflakes in the window | 0.13 s | not tried |
| Riddle 343, with 10 repeats | 0.4 s | yes |
| Riddle 343, with 56 repeats | 1.7 s | yes |

### For the owner to decide

README.md names all but the last of these.

- **Some right answers can't be folded.** The brief accepts any folds with the same holes, but paper may never leave its first square. On Parcel 5, these four give the same holes, by a separate model of folding: up and right along B1 to L11, down and right along D1 to A4, left between G and H, and down and left along B1 to L11. The page won't make the first, since its slider stops at A1 to L12. Two of the first 25 Parcels have such an answer, and none of the first 400 Letters.
- **Repeated hints make a game slow to open.** Riddle 343 with a hint after each of its 68 first folds opens in 2 seconds. A second tab on that game also freezes for nearly 2 seconds after a move in the first.
- **Two tabs that move at the same instant lose a move,** with no warning, even on different envelopes. That happened in 10 tries of 10, and in none of 10 when they were 5 ms apart.
- **"Mend all" doesn't ask, and has no undo.** One press beside "Open it out" removed all 11 cuts.
- **Notes repeat early.** Note 12 has Note 1's folds, so it can be solved from memory with no punches, for three stars.
- **How to play says that a hint is free "if nothing is wrong".** On Note 1, with the right first fold and nothing else, a hint takes a star. The words are only true once the folds or the cuts are complete.

### Tried, and found right

- 87 random games on all four levels, in two tabs and with reloads, against a separate model. That covered holes, rings, checks, costs, stars, the question before a hint, cuts, the result card and the window. None of some 1,400 presses of "Free hint" cost a star.
- All 39,996 puzzles reach accepted folds by hints. No Note or Letter takes fewer folds than its level says.
- Double clicks at seven window sizes, Enter held down, shortcuts and Back while a dialog is open, a dialog answered after another tab has solved the envelope, and a drag that ends off the sheet.
- Storage that's really full, storage that's blocked, and saves that are empty, cut short or have a stray `]`.
- Broken links, no. 9999, 63 folds in a row, all 144 spots punched, and 1,600 finished games, which open in under a second.

Other browsers weren't tried, nor were older versions of the page, whose limit the owner has accepted.
