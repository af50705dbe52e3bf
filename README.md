# Newcomer Paperwork Roadmaps

Volunteers record which papers each office requires and hands out. From that catalog and a
household's goals, `roadmaps` chooses a route, combines visits to the same office, and writes a
booklet in German and the family's language, with a bring-along list for every visit.

    stet build -o tmp/roadmaps
    tmp/roadmaps check example/catalog
    tmp/roadmaps write example/catalog example/haddad.txt --out tmp/haddad.html
    tmp/roadmaps write example/catalog example/okafor.txt --out tmp/okafor.html

Open the booklet in a browser and print it. Each visit starts a new sheet. The second household runs
into circular requirements, which are spelled out in the terminal and on the booklet's last sheet.
`check` looks for mistakes in a catalog, and lists the texts that aren't translated yet.

**The sample catalog isn't advice.** Its addresses are made up, no office has confirmed its
requirements, and no native speaker has read its Arabic.

| Exit code | Meaning |
|-|-|
| 0 | The booklet reaches every goal, or `check` found no mistake. |
| 1 | The booklet was written, but a goal is left open. |
| 2 | There's a mistake in a file or in the command, or a file can't be read. Nothing was written. |
| 3 | The booklet couldn't be saved. |

## The catalog
A catalog is a UTF-8 text file, or a folder of `.txt` files. Entries may come in any order. Fields
are indented below their heading, and a line that begins with `#` is a comment.

    language en
      name: English
      phrase bring: Please bring

    office town-hall
      name: Bürgerbüro
      name en: Citizens' office
      address: Musterstraße 1, 04109 Leipzig

    paper passport
      for: each person
      name: Reisepass

    paper lease
      for: household
      name: Mietvertrag

    paper landlord-letter
      for: household
      name: Wohnungsgeberbestätigung

    paper tax-id
      for: each person
      name: Steuer-ID

    procedure register
      office: town-hall
      for: household
      name: Wohnsitz anmelden
      about: Bitte vorher einen Termin buchen.
      about en: Please book an appointment first.
      needs from each adult: show passport
      needs: surrender landlord-letter or show lease
      posts: tax-id

- An office, a paper or a procedure has a German `name`, and may have an `about`. Add a language's
  code to translate either. A `language` translates the booklet's own phrases, and may have
  `direction: right to left`. example/catalog/languages.txt has them all.
- A procedure is `for` the `household`, `each person`, `each adult` or `each child`.
- `needs` lists requirements, with commas or on several lines. `or` separates substitutes. Each
  begins with `show`, or with `surrender` if the office keeps it.
- `gives` lists what's handed over at the counter, which can be used in the same visit. `posts`
  lists what comes later, which the booklet says to wait for.
- A number of copies goes before the paper, as in `surrender 2 photo` or `gives: 4 photo`.
- A personal paper means that person's in a personal procedure, and every member's in a household
  one. To mean others, write `needs from each adult`, `gives to each child` and so on.

## A household

    household Familie Haddad
      language: en
      holds: lease
      wants: tax-id

    adult Amal Haddad
      holds: passport

    child Omar Haddad

`holds` and `wants` list papers, with commas. A personal paper under `household` means every
member's. `language: de` makes a booklet in German alone.

## What's proved, and what's tested
**Checked on every run.** The planner only proposes visits. It's proved that they can't become the
roadmap that a booklet is made from unless all of this holds (src/roadmap.stet):
- No visit asks for a paper that isn't held yet, is still in the post or has been surrendered.
- Each step is at its office, and meets every requirement with something that's accepted.
- No errand appears twice. An errand is a procedure for the household, or for one person.
- The goals that the roadmap takes on are held at the end.

**Proved.** A visit's bring-along list is enough for all its steps, and has only what's held by then.

**Only tested.** All of the above is about errands. Reading the files and turning procedures into
each member's errands are only tested, and so are the explanations, the notes to wait for the post
and the printed page. On random small towns, a slow model that tries everything confirms that a goal
is left out only if it can't be reached, and that no errand could be spared. In at least 99 of 100
of those towns, no route at all has fewer visits.

**Not guaranteed.** The visits and errands aren't always the fewest possible. Where very many errands
compete for papers that offices keep, the search may give up on a goal, and then says so. Made-up
catalogs of 300 procedures, with 12 people and 20 goals, took 4 to 30 seconds.
