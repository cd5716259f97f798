# Notes

## Open questions
- **How many answers are enough?** The spec doesn't say. Here it's 36 for a pair and a kind of vision, which takes three volunteers.
- **How reliably must a pair be told apart?** Here it's more than four times in five, with no margin on top. Small text may need more than swatches do.
- **Is more lightness always better?** The spec's steps suppose so, and so does the estimate. But reds look darker to protans, so a red that's a little lighter than a green can be harder for them than one that's just as light.
- **Must it withstand cheats?** A client needs the swatches' colors to draw them, so a script can always find the odd one. Controls catch carelessness, not malice, and nothing checks a volunteer's vision or stops them from having two accounts.

## What must always hold
1. A session that fails a control trial, or is never finished, never moves my estimates.
2. The colors that I'm told to use satisfy the most demanding group that has enough answers.
3. I'm told of every group that still lacks evidence.
4. Nothing in a trial's identifiers or ordering gives away the odd swatch.
5. A right answer brings the pair closer in lightness and a wrong one pushes it apart, for that kind of vision alone.
6. Every session that passes is counted, and nobody is counted twice for a pair.
7. Only I can see or change my themes, results and sessions. Volunteers see nothing but swatches.
