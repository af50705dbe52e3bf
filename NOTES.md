# Notes

## Open questions about the spec
- **Who is "concerned"?** Taken as: whoever wants a paper, or needs it on the way to one. A
  household procedure concerns every member, even one who already holds its result.
- **What if a requirement names a group that has no members?** Taken as met. So for a child who
  lives alone, `needs from each adult` asks for nothing, though the office may want a guardian.
- **May a procedure be repeated to replace a surrendered paper?** Taken as no, since it "appears
  once". Record how many copies it gives, or a second procedure for the replacement.
- **What is a goal?** Taken as a paper to hold once the last visit is over. A procedure without a
  certificate is recorded with a paper that stands for its confirmation.
- **What if only some goals can be reached?** The booklet covers those, and names the others. Its
  visits may use up a paper that an open goal would need, so its cover says to ask first.
- **Must the visits be the fewest possible?** Taken as no. Routes are compared by their visits, but
  they aren't all tried.
- **Do papers expire?** The spec has no dates, so there are no deadlines, fees or opening hours,
  except as words in an `about`.

## Rules that must always hold
1. No visit asks for a paper that we won't hold yet, or have already surrendered.
2. If we pack what the bring-along list says, nothing is missing at the counter.
3. A household procedure appears once, and a personal one once for each person concerned.
4. We hold the papers that the booklet promises at its end. We're never told that there's no way to
   a goal when there is one.
5. A goal is never dropped in silence. A circle of requirements is spelled out for a volunteer.
6. The booklet is in German and in our language, and the volunteer is told what isn't translated.

## Other rules
- If goals compete for a paper, the one that's earlier in the household's file wins, unless
  the search gives up on it.
- Of the routes that are compared, the one with the fewest visits wins, and then the one with the
  fewest errands.
- Among substitutes that are at hand, showing beats surrendering. Next a paper wins that needn't be
  waited for, and then the one that's listed first, unless surrendering it could spoil the route.
- One copy can be shown and then surrendered in the same procedure.
- If a household procedure's requirement has a personal paper among its choices, each member has to
  meet it. A household paper that's surrendered for it then takes one copy for each such member.
- A line that names a group counts once for each member, even for a household paper.
- A text that isn't translated is printed in German alone, with a warning in the terminal.
- The sheet for volunteers is in German, and the terminal is in English.
- A circle is reported once, however many people are caught in it, and only if it holds up a goal. That
  includes one that cuts off another copy of a scarce paper, or a substitute for it.
- Refused in a household's file: two people with the same name, a paper that's listed as held twice
  for one owner, a household paper under a person, and a goal of several copies.
- `--out` replaces an existing file, but never the household's file or one in the catalog.
