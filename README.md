# Folded Inside the Envelope

A paper-folding puzzle. A square sheet has been folded two to five times and sealed in an envelope. You punch holes through it, work out the folds from where the holes turn up, and then use those folds to cut a snowflake.

1. **Punch** the envelope. The flat copy shows the holes, but no creases.
2. **Fold** the practice sheet by dragging it, or with the arrows and the slider. The holes are traced on it as dots, and the right folds bring each dot into its ring.
3. **Check** your folds. A wrong guess counts as two punches, and makes one that shows the difference. If an earlier punch already rules the guess out, you're told so for nothing.
4. **Cut** the requested snowflake, and open it out.

Par is one more than the number of folds. Par or better earns three stars, up to three over earns two, and giving up earns none. Each level has 9,999 numbered envelopes, though the easy levels repeat their folds. An envelope is the same for everyone, so its link can be shared. Games and snowflakes are saved in the browser.

    stet run --watch    # serves it at http://127.0.0.1:8080
    stet prove          # proves the claims
    stet test           # some of these need Chromium
    stet release        # writes the site to site/dist

It's written in Stet, whose pages are experimental. It has only been tried in Chromium.

## The rules

The brief is SPEC.md. These are the choices that it left open.

- The sheet has 12 by 12 cells, with a spot in the middle of each. A crease follows the grid or a diagonal of its cells, so only diagonal creases run through spots.
- A fold needs a spot's worth of paper on each side of its crease, and has to keep the paper inside the sheet's first square. That goes for the practice sheet too.
- An *allowed spot* is one where the envelope wouldn't refuse a punch. Only holes are compared there, so a guess may have a crease where the envelope has no paper.
- Punching a spot a second time is free.
- The generator only keeps sheets that can be hit under the seal, and from which a fully symmetrical snowflake can be cut.

## What's proved

These hold for every sequence of folds and moves. They're about the code in site/src/rules, for calls that return. What a fold does is defined apart from that code, in rules/model.stet.

- A punch makes exactly one hole in each layer beneath it, and no others.
- A punch is refused just when a crease lies under it, and a refused or repeated punch costs nothing.
- Every punch that the envelope has recorded is true of its sheet.
- A guess is accepted just when it gives the same holes at every allowed spot. It's only charged for if no earlier punch ruled it out, and then a new punch does.
- Every fold of every sheet moves paper, so the generator's do too.
- Cutting begins only with accepted folds, and no cut is on a crease or off the paper.
- The game ends just when the sheet that's handed in has the requested holes. Working out those holes' shapes is only tested.

A puzzle has as many folds as its level says, and can be hit under the seal. That's checked on every call, by a generator that tries again until it's so.

## What's only tested

- That the generator finishes, and that the requested snowflake is symmetrical and can be cut. The tests try a few dozen puzzles. Generating all 39,996 was tried once, by hand.
- That the layers which are drawn are the ones that are punched, on generated folds.
- Stars, dragging, saving, links, two tabs at once, and all that the page shows. Page tests read back the holes, rings, dots, folds and scores.

## The code

| In site/src | What it has |
|-|-|
| rules/ | The game, with no vars or views. Read geometry, packet, envelope and game, in that order |
| drawing/ | Layers, poses and outlines, as plain functions |
| session.stet, folding.stet, workshop.stet | The state: the saved game, the fold in hand, and the cutting |
| words.stet | What the page says about each move |
| views/ | The boards and panels, each with its own style sheet |

Links and saved games hold only a puzzle's number, so a change to the generator changes what they mean.

The page uses Stet's look, icons, tabs, dialogs, toasts, tooltips and shortcuts. It leaves out extra/undo, since Unfold only drops the last fold of a list, and a punch can't be taken back.
