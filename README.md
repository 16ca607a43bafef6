# Will the Shift Be Covered

`covered` works out the exact chance that the volunteers who turn up can fill every role, when
people have several skills and share rides. It also says which skills most often run short, and
which reserve to invite.

    stet build -o tmp/covered
    tmp/covered examples/saturday.txt

That roster is:

    # Saturday's meal service
    role driver: 1
    role first aider: 1
    role cook: 3

    volunteer Ann: 90%, driver, first aider
    volunteer Bo: 85%, cook, rides with Ann
    volunteer Cy: 80%, cook, first aider
    volunteer Dev: 75%, driver, cook
    volunteer Eve: 9/10, cook
    volunteer Femi: 70%, cook, rides with Dev
    volunteer Gus: 60%, first aider

    reserve Hana: 80%, cook, driver
    reserve Ian: 95%, cook, rides with Ann
    reserve Jo: 90%, first aider

And it prints:

    Chance of opening      72.97%  exactly 364851/500000
    Chance of not opening  27.03%  exactly 135149/500000

    Skill in short supply  Chance  Share of closures
    cook                   27.03%            100.00%
    driver                 20.99%             77.65%
    first aider            17.26%             63.85%
    (Short means that one more person with the skill would fill another place.
    Several skills can be short at once.)

    Best reserve to invite: Hana

    If you invite    Gain  Chance of opening
    Hana           14.19%             87.16%  exactly 54477/62500
    Ian            13.72%             86.69%  exactly 6934923/8000000
    Jo              9.67%             82.64%  exactly 8263917/10000000

## The roster
- `role NAME: COUNT` says how many people a role takes. Give 0 for one that this shift doesn't need.
- `volunteer NAME: CHANCE, SKILL, ...` is someone who is expected. Each skill is a role's name, and
  a chance is written like `90%`, `87.5%` or `2/3`.
- `reserve NAME: ...` is the same, for someone who only comes if they're invited.
- `rides with NAME`, among the skills, makes someone a passenger. Their chance is then the chance
  that they come if their ride does. Apart from rides, people cancel independently.

Lines may come in any order, names ignore case and extra spaces, and a line that starts with `#` is
a comment. Give `-` as the file to read standard input. It exits with 1 for a mistake in the roster,
2 for a wrong command line or a file that can't be read, and 3 if the output couldn't be written.

## How large a team
There's no limit, but time and memory grow quickly with the variety of people's skills, and each
reserve repeats the work. These teams had one to three skills each, chosen at random.

| Volunteers | Reserves | Roles | Places | Time | Memory |
|-:|-:|-:|-:|-:|-:|
| 100 | 5 | 3 | 8 | 1 s | 13 MB |
| 20 | 4 | 5 | 10 | 0.5 s | 28 MB |
| 25 | 4 | 6 | 14 | 21 s | 900 MB |
| 30 | 4 | 6 | 14 | 104 s | 3 GB |

## What's proved
For every team, once its roster has been read:
- The chance of opening is exact, with no reserve or with any one. It equals the chance that you get
  by going through every turnout, where one person never fills two roles at once, and passengers are
  absent whenever their ride is.
- A turnout with fewer people than places never counts as covered.
- The covered and uncovered chances total one, and neither is negative.
- The suggested reserve raises the exact chance, and at least as much as any other. If none is
  suggested, then none would raise it.

These rely on the matching of people to roles being right, which is checked on every call. If a
check failed, the command would stop without an answer. That it never does is only tested.

## What's only tested
Reading the roster, the chances of each shortage, who wins a tie, and the rounding and printing of
the answers. The chances, the shortages and the best reserve are also compared with a slow, plain
model on generated teams.
