# Notes

## Rules that must always hold
1. No visit asks for a paper that we won't hold yet, or have already surrendered.
2. If we pack what the bring-along list says, nothing is missing at the counter.
3. A household procedure appears once, and a personal one once for each person concerned.
4. We hold the papers that the booklet promises at its end. We're never told that there's no way to
   a goal when there is one.
5. A goal is never dropped in silence. A circle of requirements is spelled out for a volunteer.
6. The booklet is in German and in our language, and the volunteer is told what isn't translated.
7. We're never sent through a procedure that isn't open to our household.
8. We're never sent through a procedure that we've already done.
9. However slow the post is, no visit asks for a paper that hasn't come, unless we were told to wait
   for it.
10. If we follow part of a booklet and get a new one from the updated file, it promises the same
    goals, unless the search gives up.
11. An appointment never costs us a goal, and never adds a visit or an errand.
12. We never hand in a paper, or wait for one, where one harmless switch to a better substitute
    would spare it. Such a switch never costs us a goal, or adds a visit, an errand or a wait. A
    wait that's only put off to a later visit isn't added.

## Other rules
These are the ones that neither SPEC.md nor README.md gives.

### Goals and routes
- A goal is a paper to hold once the last visit is over. A procedure without a certificate is
  recorded with a paper that stands for its confirmation.
- A person is "concerned" if they want a paper, or need it on the way to one. A household procedure
  concerns every member, even one who already holds its result.
- A procedure isn't repeated to replace a surrendered paper. Record how many copies it gives, or a
  second procedure for the replacement.
- Papers don't expire. There are no deadlines, fees or opening hours, except as words in an `about`.
- Of the routes that are compared, the one with the fewest visits wins, and then the one with the
  fewest errands.
- Before it gives up on a goal, the search may use half of the extra effort that earlier goals have
  left. So of many hard goals, the later ones are given up sooner.

### At the counter
- One copy can be shown and then surrendered in the same procedure.
- A line that names a group counts once for each member, even for a household paper. If the group
  has no members, it's met.
- Where a household paper does for everyone, it's used if it ranks higher for any one member.
- A visit needs an awaited copy if it couldn't be made with what's held, handed over, or posted by
  the booklet's earlier visits. Within a visit, the earlier steps get the copies that are at hand.
- A step that relies on one that's put off goes with it, unless it can stay with a substitute. Those
  that are put off come first in the later visit, or else as early in it as they can.

### Open goals and their notes
- The visits may use up a paper that an open goal would need, so the cover says to ask first.
- A circle is reported once, however many people are caught in it, and only if it holds up a goal.
  One that cuts off a way round a shortage does, even if breaking it wouldn't be enough: another
  paper may be short too, it may cut off too few copies, or the same source may need a paper that
  can't be had.
- A paper "was issued already" only if no copy of it can be had, and behind a shortage only if
  having it back would help. Any procedure under `done` counts, even one that isn't open to the
  household, and people share the note if it comes from the same procedures.
- If some copies can be had, but too few, the note gives the number in each requirement, for one
  person. It doesn't add them up.

### Files and languages
- A text that isn't translated is printed in German alone, with a warning in the terminal. The sheet
  for volunteers is in German, and the terminal is in English.
- Refused in a household's file: two people with the same name, a paper that's listed twice as held
  or twice as awaited for one owner, a household paper under a person, a goal of several copies, and
  several offices on one `appointment` line.
- `after` takes the visits as made with the substitutes that the booklet chose. Its new lines end as
  their heading does, with LF or CR LF, and a last line that has no ending gets one.
- `--out` replaces an existing file, but never the household's file or one in the catalog.
