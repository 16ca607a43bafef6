# Will the Shift Be Covered

`covered` works out the exact chance that the volunteers who turn up can fill every role, when
people have several skills and share rides. It also says which skills most often run short, and
which reserve to invite.

    stet build -o tmp/covered
    tmp/covered examples/saturday.txt

That roster is:

    # Saturday's meal service
    role driver: 1
    role first aider: 1
    role cook: 3

    volunteer Ann: 90%, driver, first aider
    volunteer Bo: 85%, cook, rides with Ann
    volunteer Cy: 80%, cook, first aider
    volunteer Dev: 75%, driver, cook
    volunteer Eve: 9/10, cook
    volunteer Femi: 70%, cook, rides with Dev
    volunteer Gus: 60%, first aider

    reserve Hana: 80%, cook, driver
    reserve Ian: 95%, cook, rides with Ann
    reserve Jo: 90%, first aider

And it prints:

    Team as read: 7 volunteers and 3 reserves, including 3 passengers

    Skill        Places  Volunteers  Reserves
    driver            1           2         1
    first aider       1           3         1
    cook              3           5         2

    Chance of opening      72.97%  exactly 364851/500000
    Chance of not opening  27.03%  exactly 135149/500000

    Skill in short supply  Chance  Share of closures
    cook                   27.03%            100.00%
    driver                 20.99%             77.65%
    first aider            17.26%             63.85%
    (Short means that one more person with the skill would fill another place.
    Several skills can be short at once.)

    Best reserve to invite: Hana

    If you invite    Gain  Chance of opening
    Hana           14.19%             87.16%  exactly 54477/62500
    Ian            13.72%             86.69%  exactly 6934923/8000000
    Jo              9.67%             82.64%  exactly 8263917/10000000

Check the team at the top, since a line or a skill that's left out still makes a valid roster.
Anyone whose ride depends on a reserve gets a line there, such as `Quin can only come if Mo is
invited.` Only one reserve is invited, so if Quin is a reserve too, inviting Quin never helps.

## The roster
- `role NAME: COUNT` says how many people a role takes. Give 0 for one that this shift doesn't need.
- `volunteer NAME: CHANCE, SKILL, ...` is someone who is expected. Each skill is a role's name, and
  a chance is written like `90%`, `87.5%` or `2/3`.
- `reserve NAME: ...` is the same, for someone who only comes if they're invited.
- `rides with NAME`, among the skills, makes someone a passenger. Their chance is then the chance
  that they come if their ride does. Apart from rides, people cancel independently.

**A shared cause, such as a storm that keeps everyone at home, isn't counted.** So the true chance
of opening may be lower than the one that's printed.

Lines may come in any order, names ignore case and extra spaces, and a line that starts with `#` is
a comment. Give `-` as the file to read standard input. It exits with 1 for a mistake in the roster,
2 for a wrong command line or a file that can't be read, 3 if the output couldn't be written, and 4
if the team is too large for the memory limit.

## How large a team
The command keeps to 2048 MB of memory, or to what `--memory MB` gives, from 50 to 1000000. If the
work won't fit, it prints no report, says why in one line and exits with 4. It never estimates.

- The memory in use is checked many times a second, so it can pass the limit briefly. On the teams
  that were measured, that was by at most 5 MB. But a report that itself takes many megabytes, from
  very long names, can reach about twice the limit. A team that needs almost exactly the limit may
  be answered on one run and refused on the next.
- The roster is always read to its end first, whatever the limit, so that a mistake is found.
  That takes about 15 times the file's size, or 200 MB for half a million people.
- Give no more than the machine has free. If that runs out first, the command can't stop cleanly.

The default is usually enough for 20 volunteers, and for some teams of 25. Time and memory grow
quickly with the number of places and the variety of people's skills. These teams had one to four
skills each, chosen at random, and another team of the same size may take several times as much.

| Volunteers | Reserves | Roles | Places | Time | Memory |
|-:|-:|-:|-:|-:|-:|
| 16 | 4 | 6 | 10 | 0.1 s | 18 MB |
| 20 | 4 | 5 | 10 | 2 s | 120 MB |
| 20 | 10 | 8 | 14 | 18 s | 1.1 GB |
| 25 | 4 | 6 | 14 | 9 s | 550 MB |
| 30 | 4 | 6 | 14 | 95 s | 3.7 GB, so it needs `--memory` |
| 40 | 6 | 5 | 15 | gives up | over 18 GB |
| 100 | 5 | 3 | 8 | 1 s | 18 MB |
| 100 | 5 | 4 | 16 | gives up | over 5 GB |

## What's proved
For every team, of any size, once its roster has been read:
- The chance of opening is exact, with no reserve or with any one. It equals the chance that you get
  by going through every turnout, where one person never fills two roles at once, and passengers are
  absent whenever their ride is.
- A turnout with fewer people than places never counts as covered.
- The covered and uncovered chances total one, and neither is negative.
- The chance of each shortage, with no reserve invited, is exact. It counts just the turnouts in
  which one more person with that skill would fill another place.
- No shortage is likelier than not opening, and if the shift might not open, some skill can be
  short.
- The suggested reserve raises the exact chance, and at least as much as any other. If none is
  suggested, then none would raise it.
- The ranking has each reserve once, from the highest chance down, with ties in the roster's order.
  The suggested reserve is at its top.
- Working all of that out ends with an answer, unless memory or the stack runs out. The matching of
  people to roles is still checked on every call, and is proved to pass.

One step of reading is proved too. When it puts each ride before their passengers, it keeps everyone
once, with their own chance, skills and ride. That it ends, and refuses only rides that go round in
a circle, is only tested.

So is how the command puts those steps together, at any memory limit:
- If it answers and exits with 0, its output is the whole text of a report, and that report is on
  the team that was read. It never gives up for memory once it has begun to print.
- If reading finds a mistake, it exits with 1. The memory limit only applies after that.

Nothing is proved about how a report's text is written from the team and its exact numbers, or about
how much time and memory the work takes.

## What's checked at run time
As a team is built, the command checks that each chance is from 0% to 100%, that no role takes fewer
than 0 people, that each skill is a role, and that each ride comes before their passengers. The
proofs rely on those. That reading refuses a roster before it could fail one is only tested.

## What's only tested
- **Reading the roster,** including which spellings are the same name, and refusing mistakes. A
  sample roster is damaged at every position, and in several places at once. Each copy has to be
  read, or refused, just as it is by a second, plain reader. Names are tried with every cased
  letter, styled character, dash and quotation mark in Unicode. NOTES.md lists the mistakes that
  can't be seen.
- **Printing the answer:** describing the team as it was read, the rounding, the lowest terms, the
  gains, the shares of closures and the order of the shortages. On drawn rosters of up to six roles
  and nine people, with their lines in any order, every printed line is compared with a plain
  model's.
- **The work that reserves add.** On five teams with few people to spare, ten reserves may make the
  command at most ten times slower. With many to spare, each reserve repeats most of the work.
- **The memory limit.** The built program runs at seven limits on teams whose memory goes on the
  forecast, on a reserve and on the report. Each has to be answered in full or refused. How closely
  the limit is kept was measured by hand.

The proved parts are also compared with plain models, in case a claim says the wrong thing: single
turnouts of up to 50 people and eight roles, and a few teams of up to 201 whose answers are known.
