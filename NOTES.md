# Notes

## Open questions
- **How many answers are enough?** The spec doesn't say. Here it's 36 for a pair and a kind of vision, which takes three volunteers.
- **How reliably must a pair be told apart?** Here it's more than four times in five, with no margin on top. Small text may need more than swatches do.
- **Is more lightness always better?** The spec's steps suppose so, and so does the estimate. But reds look darker to protans, so a red that's a little lighter than a green can be harder for them than one that's just as light.
- **Must it withstand cheats?** A client needs the swatches' colors to draw them, so a script can always find the odd one. Controls catch carelessness, not malice, and nothing checks a volunteer's vision or stops them from having two accounts.
- **May a volunteer infer anything about results?** The swatches' separation shows whether their last answer about the pair was right, and a session's first step shows roughly where its group has got to. The spec's steps make that hard to avoid.

## What must always hold
1. A session that fails a control trial, or is never finished, never moves my estimates.
2. The colors that I'm told to use satisfy the most demanding group that has enough answers.
3. I'm told of every group that still lacks evidence.
4. Nothing in a trial's identifiers or ordering gives away the odd swatch.
5. A right answer brings the pair closer in lightness and a wrong one pushes it apart, for that kind of vision alone.
6. Every session that passes is counted, and nobody is counted twice for a pair.
7. Only I can see or change my themes, results and sessions. Volunteers see nothing but swatches.

## Other rules
- A group's first session on a pair starts at a separation of 20. Later ones start where the last to pass left off.
- Separations run from 1 to 100 in 18 steps. An answer that would go past either end stops there.
- Any member may both design and volunteer, even on their own pairs.
- A volunteer names their vision for each session, but is counted for a pair under only one.
- A volunteer whose session failed or was abandoned may get the same pair again.
- Sessions don't expire. Starting one replaces the volunteer's last, which then gets 404.
- A missed control isn't reported until the session ends. Nor is any other answer, though the next swatches move as it says.
- Each group's queue has the pairs that lack its evidence first, oldest first, and then those with the fewest answers.
- A group's answers are pooled, so its estimate is for the group and not for its weakest eyes.
- Both colors move, keep their hues, and keep their order in lightness. If they're equally light, the first becomes the darker.
- Apart from rounding, neither color is pushed below a lightness of 10 or above 90 while the other has room to move.
- If groups tie as the most demanding, the report names the first in its list.
- A theme with no pairs has no `needed_separation`, and lists no group as lacking evidence.
- A pair can't be edited, since its answers are about its colors. Deleting it deletes them, and ends its sessions.
- A member who leaves loses their themes and session. Their counted answers stay, with no name on them.
- A member may keep 1,000 themes and 1,000 pairs, and be counted for 10,000 pairs that haven't been withdrawn. Past that they get 409. A name has 1 to 200 bytes.
