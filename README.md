# Newcomer Paperwork Roadmaps

A newcomer often learns only at the counter that one office wants a paper which another has to issue
first. `roadmaps` is a command for the volunteers who help them. They record in a *catalog* which
papers each office requires and hands out, and in a *household's file* what a family holds and which
papers it wants. Those are its *goals*. The program chooses a route to them, combines visits to the
same office, and writes a booklet in German and the family's language, with a bring-along list for
every visit.

## Writing a booklet
Build the program, and write the booklet for the sample family in example/haddad.txt:

    stet build -o tmp/roadmaps
    tmp/roadmaps write example/catalog example/haddad.txt --out tmp/haddad.html

It sums the booklet up in the terminal:

    Familie Haddad: 5 of 5 goals in 9 visits
      1. Bürgerbüro: Wohnsitz anmelden
      2. Bank: Konto eröffnen
      3. Fotostudio: Passfotos machen lassen
      4. Übersetzungsbüro: Geburtsurkunde übersetzen lassen
      5. Krankenkasse: Krankenversicherung beantragen
      6. Ausländerbehörde: Aufenthaltstitel beantragen
      7. Jobcenter: Grundsicherung beantragen
      8. Ausländerbehörde: Aufenthaltstitel abholen
      9. Familienkasse: Kindergeld beantragen

Open tmp/haddad.html in a browser and print it. Each visit starts a new sheet.

If a goal can't be reached, the booklet covers the others, and the reason is spelled out in the
terminal and on its last sheet. The second sample household runs into circular requirements:

    tmp/roadmaps write example/catalog example/okafor.txt --out tmp/okafor.html

    Ngozi Okafor: 1 of 2 goals in 1 visit
      1. Übersetzungsbüro: Geburtsurkunde übersetzen lassen

    Circular requirements
      "Meldebestätigung" comes from "Wohnsitz anmelden" (Bürgerbüro), which needs "Wohnungsgeberbestätigung" or "Bescheinigung der Unterkunft". None of these can be had.
      "Wohnungsgeberbestätigung" comes from "Wohnung mieten" (Wohnungsgesellschaft), which needs "Kontobestätigung". No substitute is recorded.
      "Kontobestätigung" comes from "Konto eröffnen" (Bank), which needs "Meldebestätigung". No substitute is recorded.
      Please ask these offices whether one of them will accept a substitute.
      Holds up: "Mitgliedsbescheinigung der Krankenkasse" (Ngozi Okafor)

    "Bescheinigung der Unterkunft" is missing
      No recorded procedure issues it in this case.
      Holds up: "Mitgliedsbescheinigung der Krankenkasse" (Ngozi Okafor)

After you edit a catalog, `check` looks for mistakes, and lists the texts that aren't translated:

    tmp/roadmaps check example/catalog

    The catalog has 10 procedures, 16 papers, 9 offices.

**The sample catalog isn't advice.** Its addresses are made up, no office has confirmed its
requirements, and no native speaker has read its Arabic.

| Exit code | Meaning |
|-|-|
| 0 | The booklet reaches every goal, `after` printed the file, or `check` found no mistake. |
| 1 | The booklet was written, but a goal is left open. |
| 2 | There's a mistake in a file or in the command, or a file can't be read. Nothing was written. |
| 3 | The booklet couldn't be saved, or `after` couldn't print the file. |
| 101 | There was an internal error, or the summary couldn't be printed. The booklet may have been saved. |

## What to watch out for
Read a booklet's lists before you hand it over, since the terminal doesn't show what's handed in.

- **To be sure of keeping a paper, list it first under the *household's* `wants`.** If goals compete
  for a paper, the one that's earlier in the file wins, unless the search gives up on it. So the
  household's goals win over a person's.
- **A paper may be handed in though it could have been kept.** A passport may go though a later step
  of the same visit gives a copy that would do. A paper may also be handed in, or waited for, where
  it would take other substitutes at two requirements to spare it.
- **An appointment may cost a paper, or wait for the post, with no warning in the terminal.** And
  one step that can't be taken yet keeps its whole visit from being first.
- **The visits aren't always the fewest possible,** and nor are the procedures that they go through.
- **The search may give up on a goal, even one that has a route.** That happens where several people
  compete for papers that offices keep. It then says so, and names no paper or circle for that goal.
  It counts its work and reads no clock, so the same files give the same booklet on any computer.
- **The reasons for an open goal may be incomplete.** If two papers are short, a substitute that
  "was issued already" may go unnamed. Behind a shortage, so may a missing paper that blocks the
  same source as a circle. The search for the reasons can also give up, and then says that they
  aren't certain. It may then name more papers than are really short, or miss a circle that cuts off
  another copy, or a paper that was issued already.
- **A file can't say that a child came later.** A child who's added after `done: register` is told
  that the tax number "was issued already".
- **A `#` after a name is part of the name,** and is printed. Give a comment a line of its own.
- **A catalog's folder can't have a link to a file outside it,** and its subfolders are skipped.
- **A very large catalog can take minutes.** The figures are in the last section.

## The catalog
A catalog is a UTF-8 text file, or a folder of `.txt` files. Entries may come in any order. Fields
are indented below their heading, and a line that begins with `#` is a comment.

    language en
      name: English
      phrase bring: Please bring

    office town-hall
      name: Bürgerbüro
      name en: Citizens' office
      address: Musterstraße 1, 04109 Leipzig

    paper passport
      for: each person
      name: Reisepass

    paper lease
      for: household
      name: Mietvertrag

    paper landlord-letter
      for: household
      name: Wohnungsgeberbestätigung

    paper tax-id
      for: each person
      name: Steuer-ID

    procedure register
      office: town-hall
      for: household
      name: Wohnsitz anmelden
      about: Bitte vorher einen Termin buchen.
      about en: Please book an appointment first.
      needs from each adult: show passport
      needs: surrender landlord-letter or show lease
      posts: tax-id

- An office, a paper or a procedure has a German `name`, and may have an `about`. Add a language's
  code to translate either. A `language` translates the booklet's own phrases, and may have
  `direction: right to left`. example/catalog/languages.txt has them all.
- A procedure is `for` the `household`, `each person`, `each adult` or `each child`. Going through
  it once, for the household or for one person, is an *errand*, or a *step* of a visit.
- `only with: an adult`, `only with: a child` or both, with a comma or on two lines, opens a
  procedure only to households that have each kind of member, whoever it's `for`. For any other
  household, it's as if the procedure weren't recorded.
- `needs` lists requirements, with commas or on several lines. `or` separates substitutes. Each
  begins with `show`, or with `surrender` if the office keeps it.
- `gives` lists what's handed over at the counter, which can be used in the same visit. `posts`
  lists what comes later, which the booklet says to wait for.
- A number of copies goes before the paper, as in `surrender 2 photo` or `gives: 4 photo`.
- A personal paper means that person's in a personal procedure, and every member's in a household
  one. To mean others, write `needs from each adult`, `gives to each child` and so on.
- In a household procedure, a requirement such as `surrender landlord-letter or show passport` is
  met by the household's paper, once for everyone, or else by a personal one from every member. The
  two are never mixed. If the line names a group, each of its members meets it alone.

## A household

    household Familie Haddad
      language: en
      holds: lease
      wants: tax-id

    adult Amal Haddad
      holds: passport

    child Omar Haddad

`holds` and `wants` list papers, with commas. A personal paper under `household` means every
member's. `language: de` makes a booklet in German alone.

- `holds` is what's in the folder today.
- `awaits` lists what's in the post, in the same way. A paper may be both held and awaited. The
  cover lists these papers, and the first visit that needs one says to wait for it.
- `done` lists procedures, with commas. They aren't planned again for whoever did them, and they
  give and take nothing. A personal one under `household` means every member of its group. If a goal
  is held up by a paper that came from one, the volunteer is told that it "was issued already".
- `appointment: town-hall`, once and under `household`, names the office to begin with.

## An appointment
With `appointment: uebersetzung` in the Haddads' file, their booklet begins at the translator's:

    Familie Haddad: 5 of 5 goals in 9 visits
      1. Übersetzungsbüro: Geburtsurkunde übersetzen lassen
      2. Bürgerbüro: Wohnsitz anmelden
      3. Bank: Konto eröffnen
      …

The booklet is planned as usual. Then its first visit to that office becomes visit 1, with the same
steps in the same order, and the other visits keep their order. No visits are joined or moved after
that. The substitutes are chosen anew, and the appointment counts for more than keeping a paper or
waiting less for a letter. So read the new lists: any visit may now hand in a paper that it would
have kept, and visit 1 may have to wait for the post.

No goal is given up for an appointment, and no visit or errand is added. Its visit isn't split, or
moved part of the way. So some visits can't be first: the bank wants the registration from the
Haddads' visit 1. The booklet and the exit code then stay as they are without the line, as they do
if there's no visit to that office. `write` gives one of these warnings on standard error:

    roadmaps: no visit to 'vermietung' is planned
    roadmaps: 'bank' stays visit 2, since a paper would be missing if it came first
    roadmaps: 'bank' stays visit 2, since the search for a way to put it first was given up

The appointment's visit does without an awaited letter if other substitutes allow that, with no more
copies of any paper handed in. That's so too if it was the first anyway. If the search for those
substitutes is given up, `write` says:

    roadmaps: 'bank' waits for the post, since the search for other substitutes was given up

`after` counts the visits as the booklet numbers them, and leaves the line out once a visit to that
office has been made.

## A return visit
The Haddads come back after the first visit of their booklet. `after` prints their file as it stands
then, and changes no file. Give the new one another name, since the shell would empty the old one.

    tmp/roadmaps after example/catalog example/haddad.txt 1 > tmp/haddad-later.txt

The shelter's confirmation has been handed in, and the tax numbers are in the post:

    household Familie Haddad
      holds: registration
      done: register
      language: ar
      wants: permit, benefit-notice, child-benefit

    adult Amal Haddad
      holds: passport, 2 photo
      awaits: tax-id

    adult Karim Haddad
      holds: arrival-certificate
      awaits: tax-id

    child Omar Haddad
      holds: passport, birth-certificate
      awaits: tax-id

Only the `holds`, `awaits` and `done` lines are new. A letter counts as come only if the visits
couldn't have been made without it, so ask the family. Amal's tax number has come, so change her
`awaits: tax-id` to `holds: tax-id`. Then write the new booklet:

    tmp/roadmaps write example/catalog tmp/haddad-later.txt --out tmp/haddad-later.html

    Familie Haddad: 5 of 5 goals in 8 visits
      1. Bank: Konto eröffnen
      2. Fotostudio: Passfotos machen lassen
      3. Übersetzungsbüro: Geburtsurkunde übersetzen lassen
      4. Krankenkasse: Krankenversicherung beantragen
      5. Ausländerbehörde: Aufenthaltstitel beantragen
      6. Jobcenter: Grundsicherung beantragen
      7. Ausländerbehörde: Aufenthaltstitel abholen
      8. Familienkasse: Kindergeld beantragen

Its cover lists Karim's and Omar's tax numbers as awaited, and visit 8 says to wait for them. Next
time, run `after` on the new file, and count the new booklet's visits, from 0 to 8. It plans that
booklet again, so run it before you edit the file or the catalog.

## Choosing among substitutes
Showing a paper is better than surrendering one. Next a paper wins that needn't be waited for, and
then the one that's listed first, unless surrendering it could spoil the route. A copy that this
visit or an earlier one has to wait for anyway counts as at hand.

If one requirement alone can be switched to a better substitute, it is, provided that the switch is
*harmless*: with this booklet's own steps, no goal is lost, every other step keeps its papers, and
no letter has to come any sooner. That's done last, and again after a visit is moved for an
appointment. Requirements of one visit that share a letter are switched together, if that spares the
wait. A switch may let two visits be joined, or one be moved as the next two sections say. In the
rare case that it undoes such a move, or another way to share out the papers, the switch stands.

## Keeping papers
If moving one whole visit earlier or later lets the family show a paper in place of surrendering
one, with the same goals and no more copies of any paper handed in, the visit is moved. That's
repeated until no such move is left.

It goes no further than that. It doesn't add a visit or an errand, move two visits at once, split a
visit, reorder the steps within one, choose other procedures, or give up one paper to keep another.
A move is always found if the other surrenders can stay as they are. If they'd have to be shared out
anew, only so many ways are tried.

## Waiting for letters
If that lets more visits be made before the first that needs an awaited copy, one whole visit is
moved, or the steps that need such copies are put off to a later visit at their office. Other
substitutes are chosen if need be. But fewer visits and keeping a paper both come first, so no visit
is added, and no more copies of any paper are handed in. That's repeated until no such change is
left. It isn't done for the letters that the booklet's own visits ask for, and the visit that waits
isn't switched to one of those.

## What's proved, and what's tested
A proof holds for every catalog and household, and a test only for those that it tries. The proofs
are about the plan: its visits, its lists, its open goals and its numbers of copies. Reading the
files and printing the plan are only tested. No proof says that a run will finish, or that it won't
stop with an internal error.

The proofs take the substitutes that the booklet chose as given, and don't say that those are the
best. That no harmless switch would spare a paper or a wait is only tested.

**Proved.**
- No visit has a procedure whose `only with` names a kind of member that the household lacks.
- Nobody is sent through a procedure that's listed as done for them.
- The planner gets the catalog and the household just as they were read. Every other procedure is
  one possible errand for the household, or one for each member of its group, with its office,
  requirements and results, for the right people. What's held, awaited and wanted is what the
  household listed, and so is the appointment (src/faithful.stet).
- Moving a visit for an appointment costs no goal, and adds no visit or errand. Either the first
  visit to that office becomes visit 1 with the same errands, and the others keep their order, or
  nothing changes and the plan has a warning (src/appointment.stet). That a visit is moved whenever
  it can be is only tested. The moved visit may still have to wait for the post.
- Switching to better substitutes leaves the same visits with the same errands, in the same order
  (src/switching.stet). That it costs no goal is checked on every run.
- A visit's bring-along list is enough for all its steps, and has no spare copy. Everything on it is
  held by then, once the post has come (src/roadmap.stet).
- The list marks as kept the copies on it that the visit surrenders. The family comes home with at
  least as many as aren't marked.
- If a list doesn't say to wait, a family that has made the earlier visits has the copies, however
  slow the post is.
- A list says to wait only for a copy that no earlier visit has waited for. It names the last visit
  before it that has one sent. If there's none, the copy was under `awaits`, and it says "earlier".
- The numbers that `after` works out lose no copy and make none up. A copy from the post counts as
  held only if the visits that were made needed it, and otherwise as awaited.
- The only file that's written is `--out`, with the booklet's page, once the system has said that it
  isn't an input. Exit code 0 from `write` means that it was saved and reaches every goal, and 1
  that it was saved and doesn't (src/main.stet).

**Checked on every run.** The planner only proposes visits. It's proved that there's no booklet
unless all of this holds, but only tested that the planner's proposals pass:
- No visit asks for a paper that isn't held yet or has been surrendered. What's posted counts from
  the next visit on, and what's awaited from the first.
- Each step is at its office, and meets every requirement with something that's accepted. Where a
  household paper does for everyone, it counts once, and nobody uses a personal one beside it.
- A household procedure appears at most once, and a personal one at most once for each member of
  its group.
- Each of the household's goals is either promised and held at the end, once the post has come, or
  is left open with a reason. That it's the true reason is only tested.

**Only tested.** Most of these are compared with a slow, plain model, in randomly drawn towns:
- The files are read as this page describes.
- A family that has only the printed page, packs each list, and waits for the post only where it's
  told to, ends up with what the cover promises. Every other goal is named as open. No test sees the
  page laid out.
- Each text on the family's sheets is translated or is reported as missing, apart from the family's
  names and the offices' addresses.
- A goal is left out only if it can't be reached, or the search says that it gave up.
- The notes spell out each circle that holds up a goal, and have the right numbers of copies. Behind
  a shortage, a circle is named just if it cuts off another copy, a substitute or another procedure
  that would help.
- A paper behind an open goal "was issued already" if it can't be had and a done procedure issues
  it.
- The file that `after` prints is right, with its `done` and `appointment` lines. Its booklet
  promises the same goals as the one before, unless the search gives up.
- An appointment's visit is moved if any substitutes allow it, from the booklet of a file without
  the line, and the warnings are right. It waits only if no other way to hand in the same papers
  would spare that.
- No harmless switch of one requirement leads to a better substitute, with or without an
  appointment.
- No move of one visit would spare a surrender. No such move, and no putting off of steps, would get
  more done before an awaited copy is needed, and those changes cost no visit or paper. Very rarely,
  a switch undoes the gain.
- No errand can simply be struck out, and a small booklet nearly always has the fewest visits.

The last two points are about the booklet before a visit is moved for an appointment.

## For programmers
`stet prove --thorough` proves the claims, and `stet test --thorough --scripts` runs the tests.
NOTES.md has the rules that must always hold, and the finer ones that this page leaves out.

A run of `write` goes through these modules of src/, and each begins by saying what it does:
1. `catalog_file` and `household` read the files, and `paperwork` turns them into errands.
2. `planner` asks `routes` for errands that reach the goals, `schedule` combines those into visits,
   and `improvements` betters them. `choosing` says which module picks substitutes when.
3. `roadmap` checks the visits, and `appointment` then moves one to the front.
4. `obstacles` finds why goals are open, `notes` puts that into words, and `booklet` makes the page.

A module's tests are in the .tests file beside it. src/main.tests and src/end_to_end/ run whole
commands, and the scripts in test/ run the built program. The slow models are src/model.tests and
src/reader.tests. Keep them, the spec functions and the check in src/roadmap.stet apart from the
code that they judge, however alike they look.

### How far the tests go
| What's tested | In towns of this size |
|-|-|
| The printed page, harmless switches, and errands to strike out | Up to seven people |
| Goals that are left out | Up to five people and 12 errands, where the model tries everything. In larger towns, the search mustn't deny a route that was found by chance, or miss one that seven people could each take alike. |
| Circles, numbers of copies, and "was issued already" | Up to five people and 12 errands |
| Circles behind a shortage | Up to four adults who share up to three kinds of voucher |
| "Was issued already" behind a shortage | Two people |
| An appointment's move | Up to five people |
| An appointment's wait | Up to five people, and up to 14 where offices take only personal papers |
| Moves that spare a surrender | Up to three people and eight procedures. In 1 of 6,000 towns, a switch undoes the gain. |
| Changes that put off a wait | The same. In 1 of 9,000 towns, a switch undoes the gain. |
| The fewest errands and visits | Two people. No errand could be spared by reordering the others, and in at least 99 of 100 towns no route at all has fewer visits. |

### Where the searches stop
- **A route.** The search gives up in 3 of 1,000 drawn catalogs of 15 to 40 papers, with up to seven
  people and many surrenders. Those three took 2 to 6 seconds, and no other took longer. It gives up
  more often where six or more people share a few copies of one paper.
- **Shared papers.** If people each have to surrender one of several household papers, a plain
  shortage is found by counting, however many they are. If each of those papers has its own
  procedure, it takes a search, which settles 13 people who share two papers, and gives up on 15.
- **Keeping a paper, or waiting less.** For each move, about 100 ways to share out the surrenders
  are tried in a booklet of 20 errands, and fewer in a longer one. Where some of the steps that wait
  for a letter could stay with a substitute, every mix is tried for up to six steps, and only some
  for more.
- **Putting an appointment first.** The search gives up after 5,000 failed attempts. It settles 13
  people who share two papers in one household procedure, and gives up on 17. It gave up for no
  office in 400 drawn catalogs of 15 to 40 papers.
- **Sparing an appointment's wait.** This search has the same limit, and never reached it in the
  tests with personal papers, for up to 14 people. Where one household procedure takes one of three
  household papers from each member, it settles 12 people, and gives up on 13.
- **Time.** Made-up catalogs of 300 procedures, with 12 people and 20 goals, took 2 to 13 seconds.
  The search gave up on a goal in 1 of those 48. Offices kept a tenth of the papers that they asked
  for. Where they kept a quarter, four such catalogs took from 4 seconds to over 3 minutes.
