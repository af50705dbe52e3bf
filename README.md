# Newcomer Paperwork Roadmaps

Volunteers record which papers each office requires and hands out. From that catalog and a
household's goals, `roadmaps` chooses a route, combines visits to the same office, and writes a
booklet in German and the family's language, with a bring-along list for every visit.

    stet build -o tmp/roadmaps
    tmp/roadmaps check example/catalog
    tmp/roadmaps write example/catalog example/haddad.txt --out tmp/haddad.html
    tmp/roadmaps write example/catalog example/okafor.txt --out tmp/okafor.html

Open the booklet in a browser and print it. Each visit starts a new sheet. The second household runs
into circular requirements, which are spelled out in the terminal and on the booklet's last sheet.
`check` looks for mistakes in a catalog, and lists the texts that aren't translated yet.

**The sample catalog isn't advice.** Its addresses are made up, no office has confirmed its
requirements, and no native speaker has read its Arabic.

| Exit code | Meaning |
|-|-|
| 0 | The booklet reaches every goal, `after` printed the file, or `check` found no mistake. |
| 1 | The booklet was written, but a goal is left open. |
| 2 | There's a mistake in a file or in the command, or a file can't be read. Nothing was written. |
| 3 | The booklet couldn't be saved, or `after` couldn't print the file. |
| 101 | There was an internal error, or the summary couldn't be printed. The booklet may have been saved. |

## The catalog
A catalog is a UTF-8 text file, or a folder of `.txt` files. Entries may come in any order. Fields
are indented below their heading, and a line that begins with `#` is a comment.

    language en
      name: English
      phrase bring: Please bring

    office town-hall
      name: Bürgerbüro
      name en: Citizens' office
      address: Musterstraße 1, 04109 Leipzig

    paper passport
      for: each person
      name: Reisepass

    paper lease
      for: household
      name: Mietvertrag

    paper landlord-letter
      for: household
      name: Wohnungsgeberbestätigung

    paper tax-id
      for: each person
      name: Steuer-ID

    procedure register
      office: town-hall
      for: household
      name: Wohnsitz anmelden
      about: Bitte vorher einen Termin buchen.
      about en: Please book an appointment first.
      needs from each adult: show passport
      needs: surrender landlord-letter or show lease
      posts: tax-id

- An office, a paper or a procedure has a German `name`, and may have an `about`. Add a language's
  code to translate either. A `language` translates the booklet's own phrases, and may have
  `direction: right to left`. example/catalog/languages.txt has them all.
- A procedure is `for` the `household`, `each person`, `each adult` or `each child`.
- `only with: an adult`, `only with: a child` or both, with a comma or on two lines, opens a
  procedure only to households that have each kind of member, whoever it's `for`. For any other
  household, it's as if the procedure weren't recorded.
- `needs` lists requirements, with commas or on several lines. `or` separates substitutes. Each
  begins with `show`, or with `surrender` if the office keeps it.
- `gives` lists what's handed over at the counter, which can be used in the same visit. `posts`
  lists what comes later, which the booklet says to wait for.
- A number of copies goes before the paper, as in `surrender 2 photo` or `gives: 4 photo`.
- A personal paper means that person's in a personal procedure, and every member's in a household
  one. To mean others, write `needs from each adult`, `gives to each child` and so on.
- In a household procedure, a requirement such as `surrender landlord-letter or show passport` is
  met by the household's paper, once for everyone, or else by a personal one from every member. The
  two are never mixed. If the line names a group, each of its members meets it alone.

## A household

    household Familie Haddad
      language: en
      holds: lease
      wants: tax-id

    adult Amal Haddad
      holds: passport

    child Omar Haddad

`holds` and `wants` list papers, with commas. A personal paper under `household` means every
member's. `language: de` makes a booklet in German alone.

- `holds` is what's in the folder today.
- `awaits` lists what's in the post, in the same way. A paper may be both held and awaited. The
  cover lists these papers, and the first visit that needs one says to wait for it.
- `done` lists procedures, with commas. They aren't planned again for whoever did them, and they
  give and take nothing. A personal one under `household` means every member of its group. If a goal
  is held up by a paper that came from one, the volunteer is told that it "was issued already".
- `appointment: town-hall`, once and under `household`, names the office to begin with.

## An appointment
With `appointment: uebersetzung` in the Haddads' file, their booklet begins at the translator's:

    Familie Haddad: 5 of 5 goals in 9 visits
      1. Übersetzungsbüro: Geburtsurkunde übersetzen lassen
      2. Bürgerbüro: Wohnsitz anmelden
      3. Bank: Konto eröffnen
      …

The booklet is planned as usual. Then its first visit to that office becomes visit 1, with the same
steps in the same order, and the other visits keep their order. The substitutes are chosen anew.
That counts for more than keeping a paper or waiting less for a letter, so read the new lists: a
paper that would have been kept may now be handed in, and visit 1 may have to wait for the post.

No goal is given up for an appointment, and no visit or errand is added. So some visits can't be
first: the bank wants the registration from the Haddads' visit 1. The booklet and the exit code then
stay as they are without the line, as they do if there's no visit to that office. `write` gives one
of these warnings on standard error:

    roadmaps: no visit to 'vermietung' is planned
    roadmaps: 'bank' stays visit 2, since a paper would be missing if it came first
    roadmaps: 'bank' stays visit 2, since the search for a way to put it first was given up

Visit 1 does without an awaited letter if other substitutes allow that, with no more copies of any
paper handed in. If the search for those is given up, at the limit that's given below, `write` says:

    roadmaps: 'bank' waits for the post, since the search for other substitutes was given up

`after` counts the visits as the booklet numbers them, and leaves the line out once a visit to that
office has been made.

## A return visit
The Haddads come back after the first visit of their booklet. `after` prints their file as it stands
then, and changes no file. Give the new one another name, since the shell would empty the old one.

    tmp/roadmaps after example/catalog example/haddad.txt 1 > tmp/haddad-later.txt

The shelter's confirmation has been handed in, and the tax numbers are in the post:

    household Familie Haddad
      holds: registration
      done: register
      language: ar
      wants: permit, benefit-notice, child-benefit

    adult Amal Haddad
      holds: passport, 2 photo
      awaits: tax-id

    adult Karim Haddad
      holds: arrival-certificate
      awaits: tax-id

    child Omar Haddad
      holds: passport, birth-certificate
      awaits: tax-id

Only the `holds`, `awaits` and `done` lines are new. A letter counts as come only if the visits
couldn't have been made without it, so ask the family. Amal's tax number has come, so change her
`awaits: tax-id` to `holds: tax-id`. Then write the new booklet:

    tmp/roadmaps write example/catalog tmp/haddad-later.txt --out tmp/haddad-later.html

    Familie Haddad: 5 of 5 goals in 8 visits
      1. Bank: Konto eröffnen
      2. Fotostudio: Passfotos machen lassen
      3. Übersetzungsbüro: Geburtsurkunde übersetzen lassen
      4. Krankenkasse: Krankenversicherung beantragen
      5. Ausländerbehörde: Aufenthaltstitel beantragen
      6. Jobcenter: Grundsicherung beantragen
      7. Ausländerbehörde: Aufenthaltstitel abholen
      8. Familienkasse: Kindergeld beantragen

Its cover lists Karim's and Omar's tax numbers as awaited, and visit 8 says to wait for them. Next
time, run `after` on the new file, and count the new booklet's visits, from 0 to 8. It plans that
booklet again, so run it before you edit the file or the catalog.

## Choosing among substitutes
Showing a paper is better than surrendering one. Next a paper wins that needn't be waited for, and
then the one that's listed first. A copy that this visit or an earlier one has to wait for anyway
counts as at hand.

If one requirement alone can be switched to a better substitute, it is, provided that no goal is
lost, every other step keeps its papers, and no letter has to come any sooner. That's done last,
and again after a visit is moved for an appointment. Requirements of one visit that share a letter
are switched together, if that spares the wait. A switch may let two visits be joined, or one be
moved as the next two sections say. In the rare case that they undo each other, the switch stands.

## Keeping papers
If moving one whole visit earlier or later lets the family show a paper in place of surrendering
one, with the same goals and no more copies of any paper handed in, the visit is moved. That's
repeated until no such move is left. No visit or errand is added for it, so to be sure of keeping a
paper, list it first under `wants`.

It goes no further than that. It doesn't move two visits at once, split a visit, reorder the steps
within one, choose other procedures, or give up one paper to keep another. A move is always found if
the other surrenders can stay as they are. If they'd have to be shared out anew, only so many ways
are tried: about 100 for a booklet of 20 errands, and fewer for a longer one.

## Waiting for letters
If that lets more visits be made before the first that needs an awaited copy, one whole visit is
moved, or the steps that need such copies are put off to a later visit at their office. Other
substitutes are chosen if need be, but no more copies of any paper are handed in, and no visit is
added. That's repeated until no such change is left. It isn't done for the letters that the
booklet's own visits ask for, and the visit that waits isn't switched to one of those.

Surrenders are shared out anew within the same limit as above. Where some of the steps that are held
up could stay with a substitute, every mix is tried for up to six steps, and only some for more.

## What's proved, and what's tested
The proofs are about the plan: its visits, its lists, its open goals and its numbers of copies.
Reading the files and printing the plan are only tested. No proof says that a run will finish, or
that it won't stop with an internal error.

The proofs take the substitutes that the booklet chose as given, and don't say that those are the
best. That no harmless switch would spare a paper or a wait is only tested.

An *errand*, or a *step* of a visit, is one procedure for one person or for the household.

**Proved.**
- No visit has a procedure whose `only with` names a kind of member that the household lacks.
- Nobody is sent through a procedure that's listed as done for them.
- The planner gets the catalog and the household just as they were read. Every other procedure is
  one possible errand for the household, or one for each member of its group, with its office,
  requirements and results, for the right people. What's held, awaited and wanted is what the
  household listed, and so is the appointment (src/faithful.stet).
- Moving a visit for an appointment costs no goal, and adds no visit or errand. Either the first
  visit to that office becomes visit 1 with the same errands, and the others keep their order, or
  nothing changes and the plan has a warning (src/appointment.stet). That a visit is moved whenever
  it can be is only tested. The moved visit may still have to wait for the post.
- Switching to better substitutes leaves the same visits with the same errands, in the same order
  (src/switching.stet). That it costs no goal is checked on every run.
- A visit's bring-along list is enough for all its steps, and has no spare copy. Everything on it is
  held by then, once the post has come (src/roadmap.stet).
- The list marks as kept the copies on it that the visit surrenders. The family comes home with at
  least as many as aren't marked.
- If a list doesn't say to wait, a family that has made the earlier visits has the copies, however
  slow the post is.
- A list says to wait only for a copy that no earlier visit has waited for. It names the last visit
  before it that has one sent. If there's none, the copy was under `awaits`, and it says "earlier".
- The numbers that `after` works out lose no copy and make none up. A copy from the post counts as
  held only if the visits that were made needed it, and otherwise as awaited.
- The only file that's written is `--out`, with the booklet's page, once the system has said that it
  isn't an input. Exit code 0 from `write` means that it was saved and reaches every goal, and 1
  that it was saved and doesn't (src/main.stet).

**Checked on every run.** The planner only proposes visits. It's proved that there's no booklet
unless all of this holds, but only tested that the planner's proposals pass:
- No visit asks for a paper that isn't held yet or has been surrendered. What's posted counts from
  the next visit on, and what's awaited from the first.
- Each step is at its office, and meets every requirement with something that's accepted. Where a
  household paper does for everyone, it counts once, and nobody uses a personal one beside it.
- A household procedure appears at most once, and a personal one at most once for each member of
  its group.
- Each of the household's goals is either promised and held at the end, once the post has come, or
  is left open with a reason. That it's the true reason is only tested.

**Only tested,** mostly against a slow model, on random towns with households of up to seven:
- Reading the files.
- The file that `after` prints, with its `done` and `appointment` lines, and that its booklet
  promises the same goals as the one before, unless the search gives up.
- That the visits before an appointment's move are those of a file without the line, and that the
  move is made if any substitutes allow it, for up to five people. The warnings are only tested too.
- That the appointment's visit waits only if no other way to hand in the same papers would spare it,
  for up to five people, and for up to 14 where offices take only personal papers.
- That no harmless switch of one requirement leads to a better substitute, with or without an
  appointment, for up to seven people.
- The printed page. A reader that knows only its text packs each list, waits for the post only where
  it's told to, and has to end up with what the cover promises. Every other goal has to be named as
  open. Each text on the family's sheets, apart from the family's names and the offices' addresses,
  is translated or is reported as missing. No test sees the page laid out.
- That a goal is left out only if it can't be reached, or the search says that it gave up. The model
  tries everything for up to five people and 12 errands. In larger towns, the search mustn't deny a
  route that was found by chance, or miss one that seven people could each take alike.
- That each circle that holds up a goal is spelled out, and that the numbers of copies in the notes
  are right, for up to five people and 12 errands.
- That behind a shortage, a circle is named just if it cuts off another copy, a substitute or
  another procedure that would help, for up to four adults who share up to three kinds of voucher.
- That no move of one visit would spare a surrender, for up to three people and eight procedures.
  In 1 of 6,000 such towns, a switch undoes the gain.
- That no move of one visit, and no putting off of steps, would get more done before an awaited copy
  is needed, and that those changes cost no visit or paper, for towns of that size too. In 1 of
  9,000, a switch undoes the gain.
- That a paper behind an open goal "was issued already" if it can't be had and a done procedure
  issues it, for up to five people and 12 errands. Behind a shortage, that's tested for two people.
- That no errand can simply be struck out. For two people, none could be spared by reordering the
  others either, and in at least 99 of 100 of those towns no route at all has fewer visits.

What's said there of moving visits, putting off steps and sparing an errand or a visit is about the
booklet before a visit is moved for an appointment.

**Not guaranteed.** The visits and errands aren't always the fewest possible.

A paper may still be handed in or waited for where it would take switches at two requirements to
spare it.

Where several people compete for papers that offices keep, the search may give up on a goal, even
one that has a route. It then says so, and names no paper or circle for that goal. It counts its
work and reads no clock, so the same files give the same booklet on any computer. It gives up in 3
of 1,000 drawn catalogs of 15 to 40 papers, with up to seven people and many surrenders. Those three
took 2 to 6 seconds, and no other took longer.

If people each have to surrender one of several household papers, a plain shortage is found by
counting, however many they are. If each of those papers has its own procedure, it takes a search,
which settles 13 people who share two papers, and gives up on 15.

The search for the reason behind a shortage can also give up, and then says that its reasons aren't
certain. It may name more papers than are really short, or miss a circle that cuts off another copy,
or a paper that was issued already.

The search for substitutes that let an appointment go first can give up too, and then warns of
that. It settles 13 people who share two papers in one household procedure, and gives up on 17. It
gave up for no office in 400 drawn catalogs of 15 to 40 papers.

That search, and the one for substitutes that spare the appointment's wait, each give up after 5,000
failed attempts. The second never did in the tests with personal papers, for up to 14 people. Where
one household procedure takes one of three household papers from each member, it settles 12 people,
and gives up on 13.

Made-up catalogs of 300 procedures, with 12 people and 20 goals, took 2 to 13 seconds. The search
gave up on a goal in 1 of those 48. Offices kept a tenth of the papers that they asked for. Where
they kept a quarter, four such catalogs took from 4 seconds to over 3 minutes.
