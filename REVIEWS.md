# Reviews

## 2027-01-08, at f7d27f0

One bug was found. Everything here was seen on the built server.

### Bug: colors that a group rejects are still suggested, if two pairs have them
Themes often give one color two names.

**Input.** Submit the palette bg `#333333`, error `#ff0000` and deleted `#ff0000`, with the pairs bg/error and bg/deleted. Three monochromes each get an ordinary session on both pairs all right. Two of them then pass the check of bg/error, which shows `#333333` and `#ff0000`, with 4 of 12 right each.

**Right answer.** Monochromes reject `#333333` with `#ff0000`, so the report shouldn't suggest them. Rule 2 in NOTES.md is "I'm never told to use colors that a group rejects", with no exception for another pair, and a volunteer sees the very same swatches for both.

**What it did.** The report moves error to `#ff0101` because of that rejection, and suggests `#333333` and `#ff0000` for bg/deleted, unchanged and needing 1. Monochrome is at first listed as lacking evidence there. In a run with bg fixed, two other monochromes then checked both pairs all right, and that warning went too, though the group had got only 32 of 48 right on those colors. Two single pairs of `#f00` and `#333` in one theme also get the rejected colors for the second.

If evidence is meant to stay with its own pair, as the ticket for palettes has it for a pair's need, then it's rule 2 that should say so.

### For the owner to decide
These are named in README.md or NOTES.md, and could hurt a designer.
- **Two fixed colors that are too close take away the whole palette's suggestions.** With the ticket's grays needing 16, fixing text and note gives `no_fit`, nothing for dim, and no checks. The ticket says that the pair "is suggested as submitted". This is the first open question in NOTES.md.
- **A single pair can tell her to change a fixed color's value.** With text `#808080` fixed, a single pair of `#808080` and `#888888` that needs 16 is told to use `#6f6f6f` and `#999999`. This is the second open question.
- **`no_fit` can come when a shade would do.** With bg `#282c34` fixed, and panel `#21252b` needing 20 from it, nothing fits, though panel's shade `#515b6a` is far enough on the lighter side. Needing 16, panel becomes `#060709`, which is almost black.
- **A late check can turn a rejection into a confirmation.** Checks with 5 and 12 of 12 right reject the colors. A third that was already open, with 12 right, brings them back as confirmed, though one volunteer in three did little better than guess.
- **One stranger can turn a suggestion into black and white.** They join, miss all but the black-and-white trials as a tritan, and leave, three times under one name. `#d33` and `#393` go from needing 8 to 100, and the designer can only discard those answers by withdrawing the pair. Cheats are out of scope, but anyone may join.

### Tried, with nothing wrong
- 86 random histories of 900 steps, against a separate model written from the documents and the color formulas. They mixed single pairs, palettes, fixed colors, overlapping and failed sessions, checks, withdrawals and kills. The queue's order, the swatches, the reports, `no_fit` and the three preferences all agreed. The model left out checks of black and white.
- Odd colors, names and numbers, a stranger and a signed-out caller on another's rows, repeats with an idempotency key, eight copies of each answer at once, and leaving and joining again.
- 32 colors with 496 pairs in a theme of 1,000, then 1,000 palettes, and a volunteer's 10,000 sessions. The timed answers, reports and lists of fixed colors each took 30 ms or less, and the quotas held.
- 6,000 first trials, whose odd position and odd color were evenly spread.
- A second server on the same data, which is refused, and data behind a link. With its log cut in half, the server starts from the half that's left, and logs that it removed a torn line.

## 2027-01-08, second review, at f56a84e

No new bug was found. The bug above is still there. Everything here was seen on the built server.

### For the owner to decide
These follow the rules in README.md, and could hurt a designer.
- **One bad check can block a palette for good.** Submit bg `#282a36`, text `#f8f8f2` and comment `#6272a4`, with the pairs bg/text and bg/comment, and fix bg. Three deutans get their sessions all right. Two then check bg/text, which is 80 apart, with 12 and 7 right. The pair now needs 100, so the palette is `no_fit`, and no check is offered that could undo that. Thirty more deutans got both pairs all right, and it stayed `no_fit`. The report doesn't show why, since deutan has `estimate` 1 and `checks` 0. Freeing bg gives black and white. Otherwise she has to withdraw the pair, which can't be put back, or delete the palette with all its answers.
- **Honest slips can be enough to block a palette.** Twenty simulated volunteers, four of each vision, judged all 28 pairs of an eight-color dark theme with bg fixed. When they slipped on 2% of the trials that they could see, all four runs ended with confirmed colors. At 7%, five of six ended in `no_fit`. Two of those had an estimate of 64, and one was blocked by a single pair that's 61 apart.
- **A single pair can go back to colors that are closer than those a group rejected.** `#808080` and `#888888` need 16. Deutans reject the colors at 16, 20 and 25, and confirm `#5c5c5c` and `#afafaf` at 32. Three more deutans then get ordinary sessions all right, and she's told to keep her own colors, needing 1. Deutan is listed as lacking evidence again, but the rejections no longer show. A palette's pair would keep its need.
- **A tint that nobody can see becomes a strong hue.** `#000000` and `#000001`, needing 20, get `#000000` and `#0000ad`, which is a pure blue.

### Tried, with nothing wrong
- 24 random upgrades, through one or more of four earlier builds, with kills during the first starts. Answers, suggestions, palettes and open sessions were kept, and the checks that were due were offered. An older build refuses data that it can't keep, and leaves it whole.
- Checks of black and white, for single pairs and palettes. A miss at any of the 16 trials fails one, and changes nothing.
- The swatches of 300 random pairs, many near black or white. Each right answer from 20 down to 1 brought them closer.
- Leaving with 1,000 palettes and about 8,000 counted sessions and checks on them, with and without a kill just after. Her pairs were gone within 0.2 s. Leaving in the middle of six streams of writes, 60 times, left no pair in the queue.
- The data folder or its log replaced or deleted while in use, which gets 503 and never a false success. With one bit of the log flipped, the server refuses to start.
- Unknown, repeated and null fields, an empty or form body for the fixed list, and names that differ only in Unicode form. The largest palette's reply is repeated exactly for its idempotency key, even after a kill, and isn't given to another member.
