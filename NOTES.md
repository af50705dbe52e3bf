# Notes

## Open questions about the spec
- **Who is "concerned"?** Taken as: whoever wants a paper, or has to show it on the way to one. A
  household procedure concerns every member, even one who already holds its result.
- **What is a goal?** Taken as a paper to hold once the last visit is over. A procedure without a
  certificate is recorded with a paper that stands for its confirmation.
- **What if only some goals can be reached?** The booklet covers those, and names the others.
- **Must the visits be the fewest possible?** Taken as no. Routes are compared by their visits, but
  a large catalog's routes aren't all tried.

## Rules that must always hold
1. No visit asks for a paper that we won't hold yet, or have already surrendered.
2. If we pack what the bring-along list says, nothing is missing at the counter.
3. A household procedure appears once, and a personal one once for each person concerned.
4. If there's a way to our goals, the booklet has one, and we hold those papers at its end.
5. A goal is never dropped in silence. A circle of requirements is spelled out for a volunteer.
6. We aren't sent on an errand that we don't need, or twice to an office where once would do.
7. The booklet is in German and in our language, and the volunteer is told what isn't translated.
