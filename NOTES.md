# Notes

## Rules that must always hold
1. No visit asks for a paper that we won't hold yet, or have already surrendered.
2. If we pack what the bring-along list says, nothing is missing at the counter.
3. A household procedure appears once, and a personal one once for each person concerned.
4. We hold the papers that the booklet promises at its end. We're never told that there's no way to
   a goal when there is one.
5. A goal is never dropped in silence. A circle of requirements is spelled out for a volunteer.
6. The booklet is in German and in our language, and the volunteer is told what isn't translated.
7. We're never sent through a procedure that isn't open to our household.
8. We're never sent through a procedure that we've already done.
9. However slow the post is, no visit asks for a paper that hasn't come, unless we were told to wait
   for it.
10. If we follow part of a booklet and get a new one from the updated file, it promises the same
    goals, unless the search gives up.
11. An appointment never costs us a goal, and never adds a visit or an errand.
12. We never hand in a paper, or wait for one, where one harmless switch to a better substitute
    would spare it.
13. Such a switch never costs us a goal, or adds a visit or an errand.

## Other rules
- A person is "concerned" if they want a paper, or need it on the way to one. A household procedure
  concerns every member, even one who already holds its result.
- A goal is a paper to hold once the last visit is over. A procedure without a certificate is
  recorded with a paper that stands for its confirmation.
- A procedure isn't repeated to replace a surrendered paper. Record how many copies it gives, or a
  second procedure for the replacement.
- If only some goals can be reached, the booklet covers those, and names the others. Its visits may
  use up a paper that an open goal would need, so its cover says to ask first.
- Papers don't expire. There are no deadlines, fees or opening hours, except as words in an `about`.
- If goals compete for a paper, the one that's earlier in the household's file wins, unless
  the search gives up on it.
- Of the routes that are compared, the one with the fewest visits wins, and then the one with the
  fewest errands. They aren't all tried, so the visits needn't be the fewest possible.
- Before it gives up on a goal, the search may use half of the extra effort that earlier goals have
  left. So of many hard goals, the later ones are given up sooner.
- Among substitutes that are at hand, showing beats surrendering. Next a paper wins that needn't be
  waited for, and then the one that's listed first, unless surrendering it could spoil the route.
  A copy that this visit or an earlier one has to wait for anyway counts as at hand.
- A switch of one requirement is harmless if, on this booklet's own steps, no goal is lost, every
  other step keeps its papers, and no wait is added. Each one to a substitute that ranks higher is
  made, with an appointment too. It stands even if it undoes another way to share out the papers.
- A wait that's only put off to a later visit isn't added. A wait is added only if some copy has to
  come sooner than it had to, or has to come at all.
- Requirements of one visit that share a letter are switched together, if that spares the wait.
- Where a household paper does for everyone, it's used if it ranks higher for any one member.
- The steps within a visit aren't reordered to keep a paper.
- Fewer visits and keeping a paper both come before not waiting for an awaited copy.
- If the visit with the appointment can't be first, the booklet and the exit code stay as they are
  without the line, and `write` warns. The visit isn't split, or moved part of the way.
- For an appointment, the same steps may be taken with other substitutes. Any visit may then hand in
  a paper that it would have kept, unless that costs a goal.
- An appointment comes before keeping a paper and before not waiting. Its visit is moved last of
  all, and no visits are joined or moved after that.
- The appointment's visit does without an awaited copy if other substitutes allow it, with no more
  copies of any paper handed in. That's so too if it was the first anyway.
- A visit needs an awaited copy if it couldn't be made with what's held, handed over, or posted by
  the booklet's earlier visits. Within a visit, the earlier steps get the copies that are at hand.
- The visit that waits doesn't switch to a substitute that it would have to wait for too.
- A step that relies on one that's put off goes with it, unless it can stay with a substitute. Those
  that are put off come first in the later visit, or else as early in it as they can.
- One copy can be shown and then surrendered in the same procedure.
- A line that names a group counts once for each member, even for a household paper. If the group
  has no members, it's met.
- A letter that's needed at several visits has its warning to wait at the first of them alone.
- A note on too few copies gives the number in each requirement, for one person. It doesn't add
  them up.
- A text that isn't translated is printed in German alone, with a warning in the terminal.
- The sheet for volunteers is in German, and the terminal is in English.
- A circle is reported once, however many people are caught in it, and only if it holds up a goal. That
  includes one that cuts off another copy of a scarce paper, or a substitute for it. Such a circle
  is spelled out even if breaking it wouldn't be enough by itself: another paper may be short too,
  it may cut off too few copies, or the same source may need a paper that can't be had.
- `done` may name a procedure that isn't open to the household. It counts as done, so a paper from
  it "was issued already".
- A paper "was issued already" only if no copy of it can be had. If some are left, but too few, it
  gets the note on too few copies.
- Where a goal is open because papers are short, a paper that "was issued already" is named only if
  having it back would help. People share that note if it comes from the same procedures.
- Refused in a household's file: two people with the same name, a paper that's listed twice as held
  or twice as awaited for one owner, a household paper under a person, a goal of several copies, and
  several offices on one `appointment` line.
- `after` takes the visits as made with the substitutes that the booklet chose. Its new lines end as
  their heading does, with LF or CR LF, and a last line that has no ending gets one.
- `--out` replaces an existing file, but never the household's file or one in the catalog.
