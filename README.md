# Will the Shift Be Covered

`covered` works out the exact chance that the volunteers who turn up can fill every role, when
people have several skills and share rides. It also says which skills most often run short, which
reserve to invite, and the fewest to invite for the chance that you need.

    stet build -o tmp/covered
    tmp/covered examples/saturday.txt

That roster is:

    # Saturday's meal service
    role driver: 1
    role first aider: 1
    role cook: 3

    volunteer Ann: 90%, driver, first aider
    volunteer Bo: 85%, cook, rides with Ann
    volunteer Cy: 80%, cook, first aider
    volunteer Dev: 75%, driver, cook
    volunteer Eve: 9/10, cook
    volunteer Femi: 70%, cook, rides with Dev
    volunteer Gus: 60%, first aider

    reserve Hana: 80%, cook, driver
    reserve Ian: 95%, cook, rides with Ann
    reserve Jo: 90%, first aider

And it prints:

    Team as read: 7 volunteers and 3 reserves, including 3 passengers

    Skill        Places  Volunteers  Reserves
    driver            1           2         1
    first aider       1           3         1
    cook              3           5         2

    Chance of opening      72.97%  exactly 364851/500000
    Chance of not opening  27.03%  exactly 135149/500000

    Skill in short supply  Chance  Share of closures
    cook                   27.03%            100.00%
    driver                 20.99%             77.65%
    first aider            17.26%             63.85%
    (Short means that one more person with the skill would fill another place.
    Several skills can be short at once.)

    Best reserve to invite: Hana

    If you invite    Gain  Chance of opening
    Hana           14.19%             87.16%  exactly 54477/62500
    Ian            13.72%             86.69%  exactly 6934923/8000000
    Jo              9.67%             82.64%  exactly 8263917/10000000

Check the team at the top, since a line or a skill that's left out still makes a valid roster.
Anyone whose ride depends on a reserve gets a line there, such as `Quin can only come if Mo is
invited.` The ranking invites one reserve at a time, so if Quin is a reserve too, Quin shows no
gain.

## Reaching a target
`--target CHANCE` finds the fewest reserves to invite together. It's written like a chance in the
roster, from 0% to 100%.

    tmp/covered --target 93% examples/saturday.txt

That prints the same report, and then:

    Target: 93.00%, exactly 93/100
    Invite 2 reserves: Hana, Ian

    Best group    Gain  Chance of opening
    Hana        14.19%             87.16%  exactly 54477/62500
    Hana, Ian   20.18%             93.15%  exactly 37258767/40000000

The table has the best group of each size, apart from a size that's no better than a smaller one. A
best group needn't contain the one above it. Exact chances are compared, so 2/3 doesn't reach
66.67%.

If nobody need be invited, it says `Already met, with no reserve.` If no group is enough, it says
`Out of reach`, with the chance and the skills that are still short if every reserve is invited.

## Marking who has confirmed
Give `--confirmed NAME` once for each person who is definitely coming. They count as 100%, whatever
the roster says, so it can stay as it is for next week.

    tmp/covered --confirmed hana --confirmed Ann examples/saturday.txt

That prints:

    Team as read: 8 volunteers and 2 reserves, including 3 passengers
    Confirmed: Ann, Hana

    Skill        Places  Volunteers  Reserves
    driver            1           3         0
    first aider       1           3         1
    cook              3           6         1

    Chance of opening      94.60%  exactly 189201/200000
    Chance of not opening   5.40%  exactly 10799/200000

    Skill in short supply  Chance  Share of closures
    cook                    5.40%            100.00%
    driver                  4.47%             82.86%
    first aider             4.47%             82.86%
    (Short means that one more person with the skill would fill another place.
    Several skills can be short at once.)

    Best reserve to invite: Ian

    If you invite   Gain  Chance of opening
    Ian            4.50%             99.10%  exactly 792809/800000
    Jo             3.47%             98.07%  exactly 490359/500000

A reserve who has confirmed, like Hana, is a volunteer throughout the report, and for any
`--target`. Once they all have, it says `No reserve is left to invite.` Names match as they do in
the roster, and one with a space needs quotes. A name that isn't a person there is refused, with
exit code 2.

**A passenger who has confirmed is still absent whenever their ride is.** If only Bo confirms, a
line under `Confirmed:` says whom to ring: `Bo has confirmed, but can only come if Ann does.`
Confirm Ann too once you've heard from her. If he has found another way there, take `rides with Ann`
off his line.

## The roster
- `role NAME: COUNT` says how many people a role takes. Give 0 for one that this shift doesn't need.
- `volunteer NAME: CHANCE, SKILL, ...` is someone who is expected. Each skill is a role's name, and
  a chance is written like `90%`, `87.5%` or `2/3`.
- `reserve NAME: ...` is the same, for someone who only comes if they're invited.
- `rides with NAME`, among the skills, makes someone a passenger. Their chance is then the chance
  that they come if their ride does. Apart from rides, people cancel independently.
- The ride goes after the chance. A person's name with `rides with` anywhere in it is refused,
  whatever its case or spacing. Any other note, as in `Ann (van)` or `Bo (reserve)`, is just part of
  the name.

**A shared cause, such as a storm that keeps everyone at home, isn't counted.** So the true chance
of opening may be lower than the one that's printed.

Lines may come in any order, names ignore case and extra spaces, and a line that starts with `#` is
a comment. Give `-` as the file to read standard input. It exits with 1 for a mistake in the roster,
2 for a wrong command line or a file that can't be read, 3 if the output couldn't be written, and 4
if the team is too large for the memory limit.

## How large a team
The command keeps to 2048 MB of memory, or to what `--memory MB` gives, from 50 to 1000000. If the
work won't fit, it prints no report, says why in one line and exits with 4. It never estimates.

- The memory in use is checked many times a second, so it can pass the limit briefly. On the teams
  that were measured, that was by at most 5 MB. But a report that itself takes many megabytes, from
  very long names, can reach about twice the limit. A team that needs almost exactly the limit may
  be answered on one run and refused on the next.
- The roster is always read to its end first, whatever the limit, so that a mistake is found.
  That takes about 15 times the file's size, or 200 MB for half a million people.
- Give no more than the machine has free. If that runs out first, the command can't stop cleanly.

The default is usually enough for 20 volunteers, and for some teams of 25. Time and memory grow
quickly with the number of places and the variety of people's skills. These teams had one to four
skills each, chosen at random, and another team of the same size may take several times as much.

| Volunteers | Reserves | Roles | Places | Time | Memory |
|-:|-:|-:|-:|-:|-:|
| 16 | 4 | 6 | 10 | 0.1 s | 18 MB |
| 20 | 4 | 5 | 10 | 2 s | 120 MB |
| 20 | 10 | 8 | 14 | 18 s | 1.1 GB |
| 25 | 4 | 6 | 14 | 9 s | 550 MB |
| 30 | 4 | 6 | 14 | 95 s | 3.7 GB, so it needs `--memory` |
| 40 | 6 | 5 | 15 | gives up | over 18 GB |
| 100 | 5 | 3 | 8 | 1 s | 18 MB |
| 100 | 5 | 4 | 16 | gives up | over 5 GB |

- **Many roles take much memory, however simple the team.** If each role has one place and its own
  volunteer at 90%, each further role doubles it. 20 roles take 486 MB, 21 take 1,062 MB, and 22 are
  refused at the default limit.
- **A long list of reserves takes time, even with no target,** since each can repeat most of the
  work. One team of 20 volunteers, with eight roles and 12 places, took 3 s with one reserve, and
  55 s with 30.

A target's work is under the same memory limit. If the reserves have mixed skills, each further
person in the suggested group takes several times as long, and more so on a long list. There's no
limit on time. These were measured with the 12 volunteers, five roles and ten places of
test/target.sh, and reserves with up to three skills.

| Reserves | Suggested group | Time | Memory |
|-:|-:|-:|-:|
| 10 | 4 | 0.1 s | 4 MB |
| 10 | all 10 | 0.9 s | 11 MB |
| 10 | out of reach | 0.1 s | 20 MB |
| 15 | 8 | 40 s | 20 MB |
| 30 | 3 | 0.2 s | 3 MB |
| 30 | 4 | 0.8 s | 5 MB |
| 30 | 5 | 3 s | 7 MB |
| 30 | 6 | 14 s | 11 MB |
| 30 | out of reach | 4.5 s | 650 MB |
| 60 | 2 | 0.1 s | 3 MB |
| 60 | 3 | 0.4 s | 3 MB |
| 60 | 4 | 3 s | 5 MB |
| 60 | out of reach | gives up | over 2 GB |
| 100 | 2 | 0.2 s | 3 MB |
| 100 | 3 | 1.4 s | 4 MB |

Those shifts mostly close for want of people. If it's for want of one skill, the search can take ten
or twenty times as long, and it's slower with more volunteers too.

A pool is far quicker: reserves who have the same skills as each other, and neither give nor take a
ride. Beside those volunteers, finding ten among a pool of 30 took under 0.1 s. The slowest that was
tried took 2.5 s, where they had all five skills and the target needed all 30.

A target that's out of reach takes about as much time and memory as a team in which every reserve is
a volunteer, since that's what its shortages need. Beyond the usual report, allow five times as
long as that team, plus a second. Most that were measured took one to three times as long.

## What's proved
The proofs are about working out the answer. Reading the roster and writing the report are only
tested, apart from the steps named below. Nothing is proved about time or memory.

For every team, of any size, once its roster has been read:
- The chance of opening is exact, whichever reserves are invited. It equals the chance that you get
  by going through every turnout, where one person never fills two roles at once, and passengers are
  absent whenever their ride is.
- A turnout with fewer people than places never counts as covered.
- The covered and uncovered chances total one, and neither is negative.
- The chance of each shortage is exact, whoever is invited. It counts just the turnouts in
  which one more person with that skill would fill another place.
- No shortage is likelier than not opening, and if the shift might not open, some skill can be
  short.
- The suggested reserve raises the exact chance, and at least as much as any other. If none is
  suggested, then none would raise it.
- The ranking has each reserve once, from the highest chance down, with ties in the roster's order.
  The suggested reserve is at its top.
- The suggested group reaches the target. No smaller group does, and none of its size has a higher
  chance. A tie goes by the roster's order.
- Each row of a target's table is the best group of its size, with its exact chance, and is better
  than every smaller group. A size is only left out if it's no better than a smaller one, or than
  inviting nobody.
- A target is called already met if it's reached with no reserve, and never otherwise.
- A target is only called out of reach if no group reaches it. The chance and the shortages that
  come with that answer are those with every reserve invited.
- Working all of that out ends with an answer, unless memory or the stack runs out. The matching of
  people to roles is still checked on every call, and is proved to pass.

For reading:
- Sorting people so that each ride comes before their passengers keeps everyone once, with their own
  chance, skills and ride. That the sorting ends, and refuses only rides that go round in a circle,
  is only tested.
- Nobody in a roster that's accepted has `rides with` in their name. Which spellings match those
  words, and that other notes are accepted, is only tested.

For `--confirmed`:
- Everyone who is named becomes a volunteer at 100%, with the same skills and ride, and nobody else
  is changed. All that's proved above then holds for that team.
- Confirming someone never lowers the chance of opening, whoever else has confirmed or is invited.
- A name is refused if it matches nobody in the roster or isn't UTF-8, and never otherwise. Telling
  whether two spellings match, and whether a name is UTF-8, is only tested.

For the command as a whole, at any memory limit:
- If it answers and exits with 0, it has printed a whole report and nothing else. It never gives up
  for memory once it has begun to print.
- The code that writes the report is given the team that was read, with your confirmations and your
  target. That it asks for the right chances, and prints them correctly, is only tested.
- If reading finds a mistake, it exits with 1. Otherwise, if a confirmed name is refused, it exits
  with 2 and prints no report. The memory limit only applies after that.

## What's checked at run time
As a team is built, the command checks that each chance is from 0% to 100%, that no role takes fewer
than 0 people, that each skill is a role, and that each ride comes before their passengers. The
proofs rely on those. That reading refuses a roster before it could fail one is only tested.

## What's only tested
- **Reading the roster,** including which spellings are the same name, and refusing mistakes. A
  sample roster is damaged at every position, and in several places at once. Each copy has to be
  read, or refused, just as it is by a second, plain reader. Names are tried with every cased
  letter, styled character, dash and quotation mark in Unicode. NOTES.md lists the mistakes that
  can't be seen. A target is read by the same code as a person's chance.
- **Writing the report:** passing the team and the target to the proved code, describing the team as
  it was read, the rounding, the lowest terms, the gains, the shares of closures and the order of
  the shortages. On drawn rosters of up to six roles and nine people, with their lines in any order,
  every printed line is compared with a plain model's. So is a target's part, for targets at, just
  below and just above a group's chance, and the whole report with drawn confirmations.
- **Saying whom a confirmed passenger depends on.** On drawn teams, someone who has confirmed has to
  get a line just if there's a chance that they're absent.
- **The work that a target adds.** test/target.sh limits the time for lists of 10 to 40 reserves. It
  checks that a small group is found in 50 MB, and that 21 pools each take ten seconds at most.
  test/out_of_reach.sh holds 13 teams to the time that's allowed for a target that's out of reach.
  Rough bounds, a guess at a good group and a count of the work done decide when to stop searching
  and weigh everyone together. A mistake in those could only cost time or memory.
- **The work that reserves add.** On five teams with few people to spare, ten reserves may make the
  command at most ten times slower. With many to spare, each reserve repeats most of the work.
- **The memory limit.** The built program runs at seven limits on teams whose memory goes on the
  forecast, on a reserve and on the report. Each has to be answered in full or refused. A target
  that doesn't fit has to print nothing. How closely the limit is kept was measured by hand.

The proved parts are also compared with plain models, in case a claim says the wrong thing: single
turnouts of up to 50 people and eight roles, and a few teams of up to 201 whose answers are known.
