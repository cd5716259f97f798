# Reviews

## 2027-01-08, at f7d27f0

One bug was found. Everything here was seen on the built server.

### Bug: colors that a group rejects are still suggested, if two pairs have them
Themes often give one color two names.

**Input.** Submit the palette bg `#333333`, error `#ff0000` and deleted `#ff0000`, with the pairs bg/error and bg/deleted. Three monochromes each get an ordinary session on both pairs all right. Two of them then pass the check of bg/error, which shows `#333333` and `#ff0000`, with 4 of 12 right each.

**Right answer.** Monochromes reject `#333333` with `#ff0000`, so the report shouldn't suggest them. Rule 2 in NOTES.md is "I'm never told to use colors that a group rejects", with no exception for another pair, and a volunteer sees the very same swatches for both.

**What it did.** The report moves error to `#ff0101` because of that rejection, and suggests `#333333` and `#ff0000` for bg/deleted, unchanged and needing 1. Monochrome is at first listed as lacking evidence there. In a run with bg fixed, two other monochromes then checked both pairs all right, and that warning went too, though the group had got only 32 of 48 right on those colors. Two single pairs of `#f00` and `#333` in one theme also get the rejected colors for the second.

If evidence is meant to stay with its own pair, as the ticket for palettes has it for a pair's need, then it's rule 2 that should say so.

### For the owner to decide
These are named in README.md or NOTES.md, and could hurt a designer.
- **Two fixed colors that are too close take away the whole palette's suggestions.** With the ticket's grays needing 16, fixing text and note gives `no_fit`, nothing for dim, and no checks. The ticket says that the pair "is suggested as submitted". This is the first open question in NOTES.md.
- **A single pair can tell her to change a fixed color's value.** With text `#808080` fixed, a single pair of `#808080` and `#888888` that needs 16 is told to use `#6f6f6f` and `#999999`. This is the second open question.
- **`no_fit` can come when a shade would do.** With bg `#282c34` fixed, and panel `#21252b` needing 20 from it, nothing fits, though panel's shade `#515b6a` is far enough on the lighter side. Needing 16, panel becomes `#060709`, which is almost black.
- **A late check can turn a rejection into a confirmation.** Checks with 5 and 12 of 12 right reject the colors. A third that was already open, with 12 right, brings them back as confirmed, though one volunteer in three did little better than guess.
- **One stranger can turn a suggestion into black and white.** They join, miss all but the black-and-white trials as a tritan, and leave, three times under one name. `#d33` and `#393` go from needing 8 to 100, and the designer can only discard those answers by withdrawing the pair. Cheats are out of scope, but anyone may join.

### Tried, with nothing wrong
- 86 random histories of 900 steps, against a separate model written from the documents and the color formulas. They mixed single pairs, palettes, fixed colors, overlapping and failed sessions, checks, withdrawals and kills. The queue's order, the swatches, the reports, `no_fit` and the three preferences all agreed. The model left out checks of black and white.
- Odd colors, names and numbers, a stranger and a signed-out caller on another's rows, repeats with an idempotency key, eight copies of each answer at once, and leaving and joining again.
- 32 colors with 496 pairs in a theme of 1,000, then 1,000 palettes, and a volunteer's 10,000 sessions. The timed answers, reports and lists of fixed colors each took 30 ms or less, and the quotas held.
- 6,000 first trials, whose odd position and odd color were evenly spread.
- A second server on the same data, which is refused, and data behind a link. With its log cut in half, the server starts from the half that's left, and logs that it removed a torn line.
