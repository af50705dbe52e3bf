# Reviews

## 2027-01-09, at 7b8b329
Three bugs: two ways in which a family is told to wait for the post for nothing, and a slow catalog.
No booklet asked for a paper that wasn't there, and there was no panic or lost file.

### What was tried
- 15,700 drawn towns of up to eight people and 30 procedures, through the built program, with
  substitutes, copies, groups, `only with`, `awaits` and `done`. A separate model followed each
  printed page, with the post as slow as it can be, then the page with an appointment, and then
  checked the goals of the booklet that's written from `after`'s file. For the 12,400 small ones, it
  also checked each requirement at the counter and, where it could try every route, the goals.
- The sample catalog with 1,500 drawn households of up to 14 people, and made-up catalogs of 60 to
  300 procedures.
- `--out` on an input by way of symbolic and hard links, `after` piped into itself, a catalog file
  twice, a catalog inside another, CR LF, a byte-order mark, direction marks, markup in names, and
  names that look alike. The page was read as text, and not seen laid out.

### Bugs, worst first
In these catalogs, every office has an `address`, every entry has a `name`, and every paper is
`for: each person` unless it's said otherwise.

**1. A family of five is told not to go to its appointment, though it holds what the office takes.**

    procedure register
      office: hall
      for: each person
      needs: surrender copy or surrender letter
      gives: x
    procedure insure
      office: insurer
      for: each person
      needs: surrender photo
      gives: y
    procedure open
      office: bank
      for: each person
      needs: surrender letter or surrender photo or surrender copy
      gives: z

    household H
      language: de
      appointment: bank
      holds: photo, copy
      awaits: letter
      wants: x, y, z
    adult P0
    … and so on, to P4

- Right: visit 1, at the bank, takes everyone's `copy` with no wait, and the hall takes the letters
  later. The same papers are handed in. NOTES.md says that the moved visit "does without an awaited
  copy if other substitutes allow it, with no more copies of any paper handed in". With one to four
  people, the program does just that.
- Seen: with five or six, visit 1 asks for everyone's `letter`, with "Gehen Sie erst hin, wenn dies
  mit der Post gekommen ist". The exit code is 0, and the terminal gives no warning. A family that
  obeys its booklet misses the appointment.

**2. A visit waits for a letter, though a substitute is in the folder.** This needs one adult, and
no `awaits` or appointment. `registration`, `account` and `notice` are household papers.

    procedure register
      office: hall
      for: household
      gives: registration
      posts: letter
    procedure open
      office: bank
      for: household
      needs: show registration, surrender letter or surrender photo
      gives: account

    household H
      language: de
      holds: 4 photo
      wants: account
    adult P0

- Right: visit 2 takes a photo, with no wait. NOTES.md says that after showing, "a paper wins that
  needn't be waited for, and then the one that's listed first, unless surrendering it could spoil
  the route". Nothing else needs a photo. The program does take the photo if the letter is under
  `awaits`, or if both are shown.
- Seen: visit 2 asks for the letter, and says not to go until it has come.

The same rule is broken where papers are only shown. Let `register` post `tax-id, card`, and `open`
need `show registration, show tax-id or show card`:
- The household already holds a `card`. Right: visit 2 shows it. Seen: it waits for the `tax-id`.
- The household holds nothing. A third procedure, at the jobcenter, needs `show card` and gives a
  `notice`, which `open` needs in place of the registration. Visit 2 waits for the card. Right:
  visit 3 shows that card again. Seen: it has a second wait, for the `tax-id`.

**3. A large catalog takes over three minutes.** Take the catalog and the first household that
test/large.py makes, with `Random(3)` for `Random(0)`, and `< 0.25` for `< 0.1`, so that a quarter
of the choices are surrenders. It's the least of the three, since the catalog is made up.
- Right: seconds. README.md gave 2 to 13 for this size, and seeds 0 and 2 take 4 and 13.
- Seen: 201 seconds with no output, and then 142 of 163 goals. Seed 1 takes 52 seconds. With 100
  procedures and seven people, the slowest of 32 took 13.

### For the owner to decide
No rule forbids these, and most are named as gaps. Each was seen, and could hurt a user.
- **An appointment's visit may wait for the post, and the terminal doesn't say so.** If the bank
  needs `show letter or surrender photo`, and the family awaits the letter and holds four photos,
  visit 1 says not to go until the letter has come. Should a spare photo be handed in to keep the
  appointment? Should `write` at least warn?
- **An appointment may cost a passport, and the terminal doesn't say so.** If the hall needs
  `show copy or surrender passport`, and the embassy's visit gives the copy, then
  `appointment: hall` hands in the passport, and fetches the copy at visit 2. Only the sheet tells.
- **One step can keep a whole visit from its appointment.** If the bank has one step that needs a
  paper from the hall and one that needs nothing, `write` warns, and the bank stays visit 2. The
  family could have used its appointment for the second step.
- **A passport may be handed in where the same counter gives a copy that would do.** `apply` needs
  `surrender passport or show copy`, and `certify`, at the same office and later in the catalog,
  gives the copy. The booklet hands in the passport. That's so even if the copy is a goal, and is
  fetched in the next step of the same visit.
- **The search gives up on goals that have a route.** It gave up in 18 of 3,400 towns of 10 to 30
  procedures, and said so. In two of them, the booklet that was written after the last visit had
  more visits, for goals that had been left open.
- **A catalog's folder can't have a link to a file outside it,** such as a shared languages.txt.
  Every command stops with "access is denied", and with advice about package.stet that isn't for a
  volunteer. Files in a subfolder are skipped without a word. README.md mentions neither.

## 2027-01-09, at 9a9cbc6
Three more bugs: a passport is handed in for nothing, the volunteer is sent after a circle that
doesn't hold up the goal, and one that does is left out. The code is the same as in the review above,
so its bugs still stand. There was no panic, lost file or run that took minutes.

### What was tried
- Small cases by hand, on which paper is handed in and on the volunteer's notes.
- A made-up but lifelike catalog of 34 procedures, in which offices take originals and send them
  back, with 2,120 drawn households of up to nine. About half of them also came back through `after`.
- 20,000 drawn towns with odd entries, such as one paper twice in a requirement, or taken and issued
  by the same procedure. The goals were the same with the procedures reversed, and after `after`.
- 26,000 drawn towns, for one adult and for six who are alike. Each reached the same number of goals.
- Other encodings, bare CR, Arabic commas and digits, odd numbers for N and for copies, a catalog cut
  short, stray files in its folder, and odd paths for `--out`. This machine has no browser on its
  PATH, so the page still hasn't been seen laid out.

### Bugs, worst first
Every office has an `address`, and every entry has a `name`. A paper in capitals is `for: household`,
and any other is `for: each person`.

**1. The passport is handed in, though the copy that's listed first is in the folder and is left over.**

    procedure apply
      office: hall
      for: each person
      needs: surrender copy or surrender passport
      gives: permit
    procedure open
      office: bank
      for: each person
      needs: show card or surrender copy
      gives: account

    household H
      language: de
      holds: copy, passport, card
      wants: permit, account
    adult Amal

- Right: the hall takes the copy, and the bank is shown the card. NOTES.md says that the substitute
  wins "that's listed first, unless surrendering it could spoil the route". It can't here, since the
  bank takes the card. With just `needs: show card` at the bank, the program does hand in the copy.
- Seen: visit 1 takes the passport, with "Wird dort einbehalten". Visit 2 is shown the card, and no
  list has the copy. The exit code is 0, and the terminal says nothing.

The passport goes in the same way in these two cases, with `holds: copy, passport` and `wants: permit`:
- `open` needs only `show copy`, and `apply` also needs `show account`. So the copy has been shown
  at visit 1, and is free by visit 2.
- In place of `open`, a second procedure at another office needs `surrender copy` and gives the
  permit too. It isn't even in the booklet, which has one visit, to the hall.

**2. A circle is said to hold up a goal that it has nothing to do with.**

    procedure enrol
      office: school
      for: each person
      needs: surrender VOUCHER
      gives: course
    procedure grant
      office: jobcenter
      for: household
      needs: show ACCOUNT
      gives: VOUCHER
    procedure open
      office: bank
      for: household
      needs: show LEASE
      gives: ACCOUNT
    procedure rent
      office: landlord
      for: household
      needs: show ACCOUNT
      gives: LEASE
    procedure renew
      office: embassy
      for: each person
      needs: surrender passport
      gives: passport
    procedure identify
      office: hall
      for: each person
      gives: card
    procedure insure
      office: insurer
      for: each person
      needs: show passport or show card
      gives: insurance

    household H
      language: de
      holds: VOUCHER
      wants: insurance, course
    adult Amal
    adult Karim

- Right: Karim's course is open for want of a second voucher, which the circle of `ACCOUNT` and
  `LEASE` cuts off. That's the only circle to report: NOTES.md says "only if it holds up a goal".
  Both get their insurance with the card. Holding passports doesn't free the course, and holding a
  `LEASE` does.
- Seen: the terminal first gives `"passport" comes from "renew" (embassy), which needs "passport"`,
  says to ask that office for a substitute, and ends with `Holds up: "course" (Karim)`. The true
  circle comes after it, and the volunteer's sheet has both. So the volunteer takes it up with an
  embassy, for nothing.

**3. A circle isn't spelled out if a second paper is short too.** Take the first four procedures of
bug 2, and let `enrol` need `surrender VOUCHER, surrender FORM`. The same two adults have
`holds: VOUCHER, FORM` and `wants: course`.
- Right: both shortages, and the circle of `ACCOUNT` and `LEASE`. Rule 5 asks for it, and NOTES.md
  includes a circle "that cuts off another copy of a scarce paper". The program does spell it out
  with `2 FORM`. It also does if the household holds nothing, though breaking the circle wouldn't be
  enough there either.
- Seen: only the two shortages, with no word that the reasons aren't certain. The volunteer is told
  to ask for another voucher, and not that the jobcenter can't give one until the circle is broken.

### For the owner to decide
No rule forbids these. Each was seen, and could hurt a user.
- **A remark after a name is printed in the booklet.** `adult Karim Haddad # no passport, see case
  file` is all taken as his name. It's printed 26 times in the Haddads' booklet, on sheets that are
  shown at counters, and the terminal doesn't show it. Should a `#` in a heading be refused?
- **A baby's tax number "was issued already".** If a child is added to a file that has
  `done: register`, the volunteer is told to ask whether its number is "lost, handed in or still in
  the post". It was never issued, and the file can't say that the child came later.
- **"To be sure of keeping a paper, list it first under `wants`" fails under a person.** If Amal's
  only goal is her passport, a goal under `household` still comes first, and the passport is handed
  in for it. The exit code is 1, with a note. README.md could say to list it under `household`.
- **The search gives up more often than README.md's 3 in 1,000.** With the lifelike catalog, the
  search for a goal or for its reasons gave up for 105 of 2,120 households, and said so. All but ten
  had six people or more. They shared three copies of the registration, for which most offices would
  also take a personal copy of a passport.
- **Six people who are alike may each fare worse than one.** The visits, the copies handed in, the
  first wait or the appointment differed in 16 of the 26,000 towns, either way. In one, each of six
  hands in four papers where each of five hands in three, with the same visits and steps. In two,
  an appointment went first for one adult, and not for six.
