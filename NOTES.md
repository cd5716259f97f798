# Notes

## Open questions
The figures come from simulated volunteers, and not from people.

- **Is a suggestion for a group as a whole, or for its weakest eyes?** Answers are pooled. When two volunteers needed a separation of 1 and the third needed 20, the estimate was never above 4. The alternative is an estimate for each volunteer, and the widest of them, which lets one person decide.
- **Should pairs that share a color be solved together?** Each is solved alone, so following one suggestion can spoil another pair. Where 16 is needed, `#555555` and `#808080` are kept, while `#808080` and `#888888` become `#6f6f6f` and `#999999`. That leaves the first pair 10 apart, with no warning. The alternative is for a theme to name its colors, and get one suggestion for each.
- **Should designers take turns in the queue?** It's oldest first, so one member's 1,000 pairs take 3,000 sessions from each group before a later designer gets any.
- **Must it withstand cheats?** A client needs the swatches' colors to draw them, so a script can always find the odd one. One volunteer who gets just the black-and-white trials right usually turns a settled suggestion into black and white. Nothing checks a volunteer's vision, or stops them from having two accounts.
- **How many answers are enough?** The spec doesn't say. Here it's 36 for a pair and a kind of vision, which takes three volunteers. When all three had the same sharp limit, the estimate was a step too close in 6 runs of 600.
- **How reliably must a pair be told apart?** Here it's more than four times in five, with no margin on top. Small text may need more than swatches do.
- **May a volunteer infer anything about results?** The swatches' separation shows whether their last answer about the pair was right, and a session's first step shows roughly where its group has got to. The spec's steps make that hard to avoid.

## What must always hold
1. A session that misses a black-and-white trial, or is never finished, changes nothing in my report.
2. I'm never told to use colors that a group rejects, or that are closer than a group with enough answers needs.
3. I'm told of every group that still lacks evidence. When I have a suggestion, that includes every group that hasn't confirmed those very colors.
4. Nothing in a trial's identifiers or ordering gives away the odd swatch.
5. A right answer brings the pair closer in lightness and a wrong one pushes it apart, for that kind of vision alone. A check shows the same colors whatever the answers, and never moves a group's answers, estimate or step.
6. Every session that passes is counted, and nobody is counted for two ordinary sessions on a pair, or for two checks of the same colors of it.
7. Only I can see or change my themes, results and sessions. Volunteers see nothing but swatches.

## Other rules
- A group's first session on a pair starts at a separation of 20. Later ones start where the last to pass left off.
- Separations run from 1 to 100 in 18 steps. An answer that would go past either end stops there.
- Any member may both design and volunteer, even on their own pairs.
- A volunteer names their vision for each session, and may name another for a check than they did for the pair. That never gets them counted twice.
- A volunteer whose session failed or was abandoned may get the same pair again.
- Sessions don't expire. Starting one replaces the volunteer's last, which then gets 404.
- A session that ended when only controls could fail one keeps its status, and its answers stay counted. One that was still open then fails for any black-and-white trial that it missed, even before the upgrade.
- A missed black-and-white trial isn't reported until the session ends. Nor is any other answer, though the next swatches move as it says.
- Each group's queue has its checks and the pairs for which it has too few answers or no estimate, oldest pair first over all designers. Ordinary sessions on the other pairs follow, fewest answers first.
- A volunteer skips a check that they're counted for, and may then get an ordinary session on the same pair.
- A check that passes counts for the colors that it showed, even if the suggestion has changed. So a late one can undo a rejection or a confirmation.
- A group's answers are pooled, so its estimate is for the group and not for its weakest eyes.
- Both colors move, keep their hues, and keep their order in lightness. If they're equally light, the first becomes the darker.
- Apart from rounding, neither color is pushed below a lightness of 10 or above 90 while the other has room to move.
- If groups tie as the most demanding, the report names the first in its list.
- A theme with no pairs has no `needed_separation`, and lists no group as lacking evidence.
- A pair can't be edited, since its answers are about its colors. Deleting it deletes them, and ends its sessions.
- A member who leaves loses their themes and session. Their counted answers stay, with no name on them.
- A member may keep 1,000 themes and 1,000 pairs, and be counted for 10,000 sessions and checks, on pairs that haven't been withdrawn. Past that they get 409. A name has 1 to 200 bytes.
