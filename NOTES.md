# Notes

## Open questions
- **Should a single pair offer a recheck when its rejection blocks a twin's palette?** The ticket gives rechecks only to a palette's pairs, for their own checks. So one bad check of a single pair can leave the palette `no_fit` with no recheck on offer. The single pair's `rejected` shows why, and withdrawing it ends that.

## What must always hold
1. A session that misses a black-and-white trial, or is never finished, changes nothing in my report.
2. While a pair has a suggestion, its colors are farther apart than any that a group rejects for it or for a twin, and no closer than a group with enough answers needs.
3. I'm told of every group that still lacks evidence. When I have a suggestion, that includes every group that hasn't confirmed those very colors.
4. Nothing in a trial's identifiers or ordering gives away the odd swatch.
5. A right answer brings the pair closer in lightness and a wrong one pushes it apart, for that kind of vision alone. A check shows the same colors whatever the answers, and never moves a group's answers, estimate or step.
6. Every session that passes is counted, and nobody is counted for two ordinary sessions on a pair, or for two checks of the same colors of it.
7. Only I can see or change my themes, palettes, results and sessions. Volunteers see nothing but swatches.
8. A palette's color is suggested as the same color everywhere, and together the suggestions give every one of its pairs its need.
9. I'm told that nothing fits a palette only when no choice of shades does. A fixed color's only shade is itself.
10. I'm never told to change a fixed color.
11. Fixing or freeing a color loses no evidence, so going back to an earlier list, with the same evidence, gives the same report.
12. While nothing fits, the widest rejection on each of my palette's pairs stays open to that group's other volunteers, until it's undone or six have checked it.

## Other rules
- A group's first session on a pair starts at a separation of 20. Later ones start where the last to pass left off.
- Separations run from 1 to 100 in 18 steps. An answer that would go past either end stops there.
- Any member may both design and volunteer, even on their own pairs.
- A volunteer may name any vision for each session, but naming another never gets them counted twice.
- A volunteer whose session failed or was abandoned may get the same pair again.
- Sessions don't expire. Starting one replaces the volunteer's last, which then gets 404.
- A session that ended when only controls could fail one keeps its status, and its answers stay counted. One that was still open then fails for any black-and-white trial that it missed, even before the upgrade.
- A missed black-and-white trial isn't reported until the session ends. Nor is any other answer, though the next swatches move as it says.
- Each group's queue has its checks and the pairs for which it has too few answers or no estimate, oldest pair first over all designers. Ordinary sessions on the other pairs follow, fewest answers first.
- A volunteer skips a check that they're counted for, and may then get an ordinary session on the same pair.
- A check that passes counts for the colors that it showed, even if the suggestion has changed. So a late one can undo a rejection or a confirmation.
- A group's answers are pooled, so its estimate is for the group and not for its weakest eyes.
- Apart from its twins' rejections, a pair that's submitted singly is solved alone, even beside a palette, so following its suggestion can spoil another pair that shares a color.
- Both of its colors move, keep their hues, and keep their order in lightness. If they're equally light, the first becomes the darker.
- Apart from rounding, neither of them is pushed below a lightness of 10 or above 90 while the other has room to move.
- In a palette, "no farther outside than it was" holds at each end apart. A color of lightness 5 may go from 5 to 90.
- If a palette can't stay within 10 to 90, those limits are dropped for all its colors at once.
- Where a pair has room to spare within its palette's largest move, its darker color may move first.
- A free color never passes a fixed one that it's paired with. If there's no room on its own side, nothing fits.
- The chain that blocks a palette can't be met even with no other pairs. It needn't be the shortest such chain, or the only one.
- A palette outlasts its pairs. A color that's left in none is suggested as it was submitted, and a withdrawn pair can't be put back.
- Names in a palette are compared byte for byte. A bad palette gets 400 before any 404 or 409, and `palette_exists` comes before the quota.
- A list of fixed colors whose body can't be read gets 400 before any 404. A repeated or unknown name gets 400 only from the palette's designer.
- If groups tie as the most demanding, the report names the first in its list.
- A twin's rejection counts even if that group has no answers for the pair, and even if the twin came later or has no need itself.
- Of rejected colors with the same separation, the last in hex order count as the widest.
- A theme with no pairs has no `needed_separation`, and lists no group as lacking evidence.
- A pair can't be edited, since its answers are about its colors. Deleting it deletes them and its checks, and ends its sessions.
- A member who leaves loses their themes and session. Their counted answers and checks stay, with no name on them.
- A member may keep 1,000 themes and 1,000 pairs, and be counted for 10,000 sessions and checks, on pairs that haven't been withdrawn. Past that they get 409. A name has 1 to 200 bytes.
