# Notes

## Open questions about the spec
- **Should the steps within one visit be reordered to keep a paper?** Taken as no, since only whole
  visits were asked for. If one office gives both the permit and the duplicate, and the catalog
  lists the permit first, the passport is still handed in.

## Rules that must always hold
1. No visit asks for a paper that we won't hold yet, or have already surrendered.
2. If we pack what the bring-along list says, nothing is missing at the counter.
3. A household procedure appears once, and a personal one once for each person concerned.
4. We hold the papers that the booklet promises at its end. We're never told that there's no way to
   a goal when there is one.
5. A goal is never dropped in silence. A circle of requirements is spelled out for a volunteer.
6. The booklet is in German and in our language, and the volunteer is told what isn't translated.
7. We're never sent through a procedure that isn't open to our household.

## Other rules
- A person is "concerned" if they want a paper, or need it on the way to one. A household procedure
  concerns every member, even one who already holds its result.
- A goal is a paper to hold once the last visit is over. A procedure without a certificate is
  recorded with a paper that stands for its confirmation.
- A procedure isn't repeated to replace a surrendered paper. Record how many copies it gives, or a
  second procedure for the replacement.
- If only some goals can be reached, the booklet covers those, and names the others. Its visits may
  use up a paper that an open goal would need, so its cover says to ask first.
- Papers don't expire. There are no deadlines, fees or opening hours, except as words in an `about`.
- If goals compete for a paper, the one that's earlier in the household's file wins, unless
  the search gives up on it.
- Of the routes that are compared, the one with the fewest visits wins, and then the one with the
  fewest errands. They aren't all tried, so the visits needn't be the fewest possible.
- Before it gives up on a goal, the search may use half of the extra effort that earlier goals have
  left. So of many hard goals, the later ones are given up sooner.
- Among substitutes that are at hand, showing beats surrendering. Next a paper wins that needn't be
  waited for, and then the one that's listed first, unless surrendering it could spoil the route.
- One copy can be shown and then surrendered in the same procedure.
- A line that names a group counts once for each member, even for a household paper. If the group
  has no members, it's met.
- A letter that's needed at several visits has its warning to wait at the first of them alone.
- A note on too few copies gives the number in each requirement, for one person. It doesn't add
  them up.
- A text that isn't translated is printed in German alone, with a warning in the terminal.
- The sheet for volunteers is in German, and the terminal is in English.
- A circle is reported once, however many people are caught in it, and only if it holds up a goal. That
  includes one that cuts off another copy of a scarce paper, or a substitute for it.
- Refused in a household's file: two people with the same name, a paper that's listed as held twice
  for one owner, a household paper under a person, and a goal of several copies.
- `--out` replaces an existing file, but never the household's file or one in the catalog.
