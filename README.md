# Will the Shift Be Covered

`covered` is a command for the coordinator of a team of volunteers. You list a shift's roles, each
person's skills and chance of coming, and who rides with whom. It works out the exact chance that
those who turn up can fill every role, which skills most often run short, and which reserve to
invite.

## Write a roster
A roster is a text file. This one is examples/saturday.txt:

    # Saturday's meal service
    role driver: 1
    role first aider: 1
    role cook: 3

    volunteer Ann: 90%, driver, first aider
    volunteer Bo: 85%, cook, rides with Ann
    volunteer Cy: 80%, cook, first aider
    volunteer Dev: 75%, driver, cook
    volunteer Eve: 9/10, cook
    volunteer Femi: 70%, cook, rides with Dev
    volunteer Gus: 60%, first aider

    reserve Hana: 80%, cook, driver
    reserve Ian: 95%, cook, rides with Ann
    reserve Jo: 90%, first aider

- `role NAME: COUNT` says how many people a role takes. Give 0 for one that this shift doesn't need.
- `volunteer NAME: CHANCE, SKILL, ...` is someone who is expected. Each skill is a role's name, and
  a chance is written like `90%`, `87.5%` or `2/3`.
- `reserve NAME: ...` is someone who only comes if they're invited, and may still cancel.
- `rides with NAME`, after the chance, makes someone a passenger. Their chance is then the chance
  that they come if their ride does. A person's name with `rides with` anywhere in it is refused,
  whatever its case or spacing. Any other note, as in `Ann (van)`, is just part of the name.
- Lines may come in any order, names ignore case and extra spaces, and a line that starts with `#`
  is a comment.

**Apart from rides, people are taken to cancel independently.** A shared cause, such as a storm that
keeps everyone at home, isn't counted, so the true chance of opening may be lower.

## Run it
Build the command, and give it the roster, or `-` to read standard input.

    stet build -o tmp/covered
    tmp/covered examples/saturday.txt

That prints this report:

    Team as read: 7 volunteers and 3 reserves, including 3 passengers

    Skill        Places  Volunteers  Reserves
    driver            1           2         1
    first aider       1           3         1
    cook              3           5         2

    Chance of opening      72.97%  exactly 364851/500000
    Chance of not opening  27.03%  exactly 135149/500000

    Skill in short supply  Chance  Share of closures
    cook                   27.03%            100.00%
    driver                 20.99%             77.65%
    first aider            17.26%             63.85%
    (Short means that one more person with the skill would fill another place.
    Several skills can be short at once.)

    Best reserve to invite: Hana

    If you invite    Gain  Chance of opening
    Hana           14.19%             87.16%  exactly 54477/62500
    Ian            13.72%             86.69%  exactly 6934923/8000000
    Jo              9.67%             82.64%  exactly 8263917/10000000

Check the team at the top, since a roster is still valid if a line or a skill is left out. Anyone
whose ride depends on a reserve gets a line there, such as `Quin can only come if Mo is invited.`
The ranking invites one reserve at a time, so if Quin is a reserve too, Quin shows no gain.

The command exits with 1 for a mistake in the roster, 2 for a wrong command line or a file that
can't be read, 3 if the output couldn't be written, and 4 if the team needs too much memory.

### Reach a target
`--target CHANCE` finds the fewest reserves to invite together for at least that chance of opening.
It's written like a chance in the roster, from 0% to 100%. Exact chances are compared, so 2/3
doesn't reach 66.67%.

    tmp/covered --target 93% examples/saturday.txt

That prints the same report, and then this:

    Target: 93.00%, exactly 93/100
    Invite 2 reserves: Hana, Ian

    Best group    Gain  Chance of opening
    Hana        14.19%             87.16%  exactly 54477/62500
    Hana, Ian   20.18%             93.15%  exactly 37258767/40000000

The table has the best group of each size, apart from a size that's no better than a smaller one. A
best group needn't contain the one above it. If nobody need be invited, the command says `Already
met, with no reserve.` If no group is enough, it says `Out of reach`, with the chance and the skills
that are still short if every reserve is invited.

### Mark who has confirmed
Give `--confirmed NAME` once for each person who is definitely coming. They count as 100%, whatever
the roster says, so it can stay as it is for next week. Names match as they do in the roster, and
one with a space needs quotes.

    tmp/covered --confirmed hana --confirmed Ann examples/saturday.txt

That raises the chance of opening to 94.60%, and the report begins like this:

    Team as read: 8 volunteers and 2 reserves, including 3 passengers
    Confirmed: Ann, Hana

A reserve who has confirmed, like Hana, is a volunteer throughout the report, and for any target.
Once they all have, `No reserve is left to invite.` replaces the suggestion and the ranking.

**A passenger who has confirmed is still absent whenever their ride is.** If only Bo confirms, a
line under `Confirmed:` says whom to ring: `Bo has confirmed, but can only come if Ann does.`
Confirm Ann too once you've heard from her, or take the ride off his line if he has another way.

## Will my team fit?
**Up to 20 volunteers usually fit, and so do some teams of 25.** The command keeps to 2048 MB of
memory, or to what `--memory MB` gives, from 50 to 1000000. If the work won't fit, it prints no
report and says why in one line. It never estimates, and it has no limit on time.

Time and memory grow quickly with the number of places and the variety of skills. Find the row
that's most like your team, which may take several times as much. In these teams, each person had
one to four skills, chosen at random.

| Volunteers | Reserves | Roles | Places | Time | Memory |
|-:|-:|-:|-:|-:|-:|
| 16 | 4 | 6 | 10 | 0.1 s | 18 MB |
| 20 | 4 | 5 | 10 | 2 s | 120 MB |
| 20 | 10 | 8 | 14 | 18 s | 1.1 GB |
| 25 | 4 | 6 | 14 | 9 s | 550 MB |
| 30 | 4 | 6 | 14 | 95 s | 3.7 GB, so it needs `--memory` |
| 40 | 6 | 5 | 15 | gives up | over 18 GB |
| 100 | 5 | 3 | 8 | 1 s | 18 MB |
| 100 | 5 | 4 | 16 | gives up | over 5 GB |

- **More than 21 roles may not fit, however simple the team.** If each role has one place and its
  own volunteer at 90%, each further role doubles the memory. 20 roles take 486 MB, 21 take
  1,062 MB, and 22 are refused at the default limit.
- **A long list of reserves takes time,** since each can repeat most of the work. One team of 20
  volunteers, with eight roles and 12 places, took 3 s with one reserve, and 55 s with 30.

### With a target
A target's work is under the same memory limit. These figures are for 12 volunteers, with chances of
60% to 95% and three passengers among them, and a shift of five roles and ten places. Each volunteer
and reserve had up to three skills.

| Reserves | Suggested group | Time | Memory |
|-:|-:|-:|-:|
| 10 | 4 | 0.1 s | 4 MB |
| 10 | all 10 | 0.9 s | 11 MB |
| 10 | out of reach | 0.1 s | 20 MB |
| 15 | 8 | 40 s | 20 MB |
| 30 | 3 | 0.2 s | 3 MB |
| 30 | 4 | 0.8 s | 5 MB |
| 30 | 5 | 3 s | 7 MB |
| 30 | 6 | 14 s | 11 MB |
| 30 | out of reach | 4.5 s | 650 MB |
| 60 | 2 | 0.1 s | 3 MB |
| 60 | 3 | 0.4 s | 3 MB |
| 60 | 4 | 3 s | 5 MB |
| 60 | out of reach | gives up | over 2 GB |
| 100 | 2 | 0.2 s | 3 MB |
| 100 | 3 | 1.4 s | 4 MB |

- **Each further person in the group takes several times as long** if the reserves have mixed
  skills, and more so on a long list or with more volunteers. Those shifts mostly close for want of
  people. If it's for want of one skill, the search can take ten or twenty times as long.
- **A pool is far quicker.** That's reserves who have the same skills as each other, and neither
  give nor take a ride. Beside a team like those 12, any target takes ten seconds at most with a
  pool of up to 30. Finding ten took under 0.1 s, and the slowest that was tried took 2.5 s, with
  all five skills and all 30 needed.
- **A target that's out of reach** takes about as much time and memory as a team in which every
  reserve is a volunteer. Beyond the usual report, it takes at most five times as long as that team,
  plus a second. Most that were measured took one to three times as long.

### How closely the memory limit is kept
- Give no more than the machine has free. If that runs out first, the command can't stop cleanly.
- Memory is checked many times a second, so it can pass the limit briefly. That was by at most 5 MB
  when it was measured, but a report of many megabytes, from very long names, can reach about twice
  the limit. A team that needs almost exactly the limit may be answered on one run and not the next.
- The roster is always read to its end first, whatever the limit, so that a mistake is found. That
  takes about 15 times the file's size, or 200 MB for half a million people.

## What's proved
`stet prove` proves the following for every team, of any size. The proofs are about working out the
answer, and say nothing about time or memory.

- **The chance of opening is exact,** whichever reserves are invited. It equals the chance from
  going through every turnout, where nobody fills two roles at once and passengers are absent
  whenever their ride is. A turnout with fewer people than places never counts as covered. The
  covered and uncovered chances total one, and neither is negative.
- **The chance of each shortage is exact** too, and counts just the turnouts in which one more
  person with that skill would fill another place. None is likelier than not opening, and if the
  shift might not open, some skill can be short.
- **The suggested reserve raises the exact chance,** and at least as much as any other. If none is
  suggested, none would raise it. The ranking has each reserve once, from the highest chance down,
  with ties in the roster's order and the suggested reserve at its top.
- **The suggested group reaches the target.** No smaller group does, none of its size has a higher
  chance, and a tie goes by the roster's order. Each row of the table is the best group of its size,
  with its exact chance, and beats every smaller group. A size is only left out if it's no better
  than a smaller one, or than inviting nobody.
- **A target is called already met** just if it's reached with no reserve, and out of reach only if
  no group reaches it. The chance and the shortages are then those with every reserve invited.
- **Working all of that out ends with an answer,** unless memory or the stack runs out. The matching
  of people to roles is still checked on every call, and is proved to pass.
- **Confirming someone never lowers the chance of opening,** whoever else has confirmed or is
  invited. Everyone who is named becomes a volunteer at 100%, with the same skills and ride, and
  nobody else is changed. A name is refused just if it matches nobody or isn't UTF-8.
- **Nobody in an accepted roster has `rides with` in their name.** Sorting its rides before their
  passengers keeps everyone once, with their own chance, skills and ride.
- **An answer is a whole report and nothing else,** at any memory limit, and the command never gives
  up for memory once it has begun to print. The code that writes the report is given the team that
  was read, with your confirmations and your target.
- **A mistake that's found in the roster exits with 1.** Otherwise a refused name after
  `--confirmed` exits with 2, and prints no report. The memory limit only applies after that.

The proofs rely on four things that are checked as a team is built: each chance is from 0% to 100%,
no role takes fewer than 0 people, each skill is a role, and each ride is before their passengers.

## What's only tested
`stet test --scripts` runs the tests.

- **Reading the roster and the options is tested.** That includes finding mistakes before they could
  fail those four checks, which spellings match, whether a name is UTF-8, and that sorting the rides
  ends and refuses only circles. Damaged copies of a roster have to be read or refused just as they
  are by a second, plain reader, and names are tried with every cased letter, styled character, dash
  and quotation mark in Unicode. NOTES.md lists the mistakes that can't be seen.
- **Writing the report is tested.** That includes asking the proved code for the right chances, the
  team as read, the rounding, the lowest terms, the gains, the shares of closures and the order of
  the shortages. On drawn rosters of up to six roles and nine people, with and without targets and
  confirmations, every printed line is compared with a plain model's. Someone who has confirmed has
  to get a line about their ride just if they might be absent.
- **The time for reserves and targets is tested.** On five teams with few people to spare, ten
  reserves may make the command at most ten times slower. Targets have time limits on lists of 10 to
  40 reserves, on 21 pools, and on 13 teams that can't reach them. Rough estimates decide when a
  search stops to weigh everyone together, and a mistake in those could only cost time or memory.
- **The memory limit is tested.** Three teams run at seven limits, and have to be answered in full
  or refused. A small group has to be found in 50 MB, and a target that doesn't fit has to print
  nothing. How closely the limit is kept was measured by hand.

In case a claim says the wrong thing, the proved parts are also compared with plain models, on
single turnouts of up to 50 people and eight roles, and on a few teams of up to 201 with known
answers.
