# Notes

## What must always hold
1. Every session that passes is counted, and one that misses a black-and-white trial, or is never finished, changes nothing in my report. Nobody is counted for two ordinary sessions on a pair, or for two checks of the same colors of it.
2. A right answer brings the pair closer in lightness and a wrong one pushes it apart, for that kind of vision alone. A check shows the same colors whatever the answers, and never moves a group's answers, estimate or step.
3. Nothing in a trial's identifiers or ordering gives away the odd swatch.
4. Suggested colors are no closer than a group with enough answers needs, and are farther apart than any that a group rejects for the pair or a twin. A palette meets this for all its pairs at once, with each color the same everywhere.
5. I'm told of every group that still lacks evidence. When I have a suggestion, that includes every group that hasn't confirmed those very colors.
6. I'm told that nothing fits a palette only when no choice of shades does. While nothing fits, the widest rejection on each of its pairs stays open to that group's other volunteers, until it's undone or six have checked it.
7. A fixed color's only shade is itself, so I'm never told to change it. Fixing or freeing one loses no evidence, so going back to an earlier list, with the same evidence, gives the same report.
8. Only I can see or change my themes, palettes, results and sessions. Volunteers see nothing but swatches.

## Other rules
Sessions:
- Any member may both design and volunteer, even on their own pairs, and may name any vision for each session.
- Separations run from 1 to 100 in 18 steps. An answer that would go past either end stops there.
- Sessions don't expire. Starting one replaces the volunteer's last, which then gets 404. If that one had failed or was unfinished, they may get the same pair again.
- Each group's queue has its checks and the pairs for which it has too few answers or no estimate, oldest pair first over all designers. Ordinary sessions on the other pairs follow, fewest answers first. A volunteer skips a check that they're counted for, and may then get an ordinary session on the same pair.
- A check counts for the colors that it showed, even if the suggestion has changed. So a late one can undo a rejection or a confirmation.
- A session that was left open when only controls could fail one fails for any black-and-white trial that it missed, even before the upgrade.

Suggestions:
- When a single pair is changed, both of its colors move, and keep their order in lightness. If they're equally light, the first becomes the darker. Apart from rounding, neither is pushed below a lightness of 10 or above 90 while the other has room to move.
- In a palette, "no farther outside than it was" holds at each end apart, so a color of lightness 5 may go from 5 to 90. If the palette can't keep to those limits, they're dropped for all its colors at once.
- Where a pair has room to spare within its palette's largest move, its darker color may move first.
- The chain that blocks a palette needn't be the shortest such chain, or the only one.
- A palette outlasts its pairs. A color that's left in none is suggested as it was submitted, and a withdrawn pair can't be put back.
- A twin's rejection counts even if that group has no answers for the pair, and even if the twin came later or has no need itself.
- Of groups that tie as the most demanding, the report names the first in its list. Of rejected colors with the same separation, the last in hex order count as the widest.
- A theme with no pairs has no `needed_separation`.

Requests and accounts:
- The name of a theme or a pair has 1 to 200 bytes. Names in a palette are compared byte for byte.
- A bad palette, or a list of fixed colors that can't be read, gets 400 before any 404 or 409, and `palette_exists` comes before the quota.
- A member may keep 1,000 themes and 1,000 pairs, and be counted for 10,000 sessions and checks on pairs that haven't been withdrawn. Past that they get 409.
- A member who leaves loses their themes and session. Their counted answers and checks stay, with no name on them.
