# Reviews

## 2027-01-07, at 15ef525
I found no wrong answer, and one bug of speed.

### Bug: `--target` takes minutes on a small roster with one role
    { echo 'role helper: 10'
      seq 5  | sed 's/.*/volunteer V&: 80%, helper/'
      seq 22 | sed 's/.*/reserve R&: 80%, helper/'; } > helpers.txt
    tmp/main --target 90% helpers.txt

**The right answer** is `Invite 10 reserves`, R1 to R10, at 93.89% (28654436352/30517578125), within
seconds. At least 10 of 15 people come with that chance, and 10 of 14 with only 87.02%. The reserves
are all alike, so the answer is the same for any list of ten or more. A binomial sum in Python gives
the whole table in 0.2 s.

**The program** gives that answer, but prints nothing until then:

| Reserves | 15 | 20 | 22 | 30 |
|-|-:|-:|-:|-:|
| Time | 2 s | 54 to 66 s | 200 s | stopped after 570 s |

It was also stopped after 570 s when the 30 had different chances, from 61% to 90%. README.md warns
that larger groups are slower, with no limit on time. But a coordinator with a few regulars and a
pool of casual helpers could well have this roster, and the longest time in README.md's table for
targets is 44 s.

Mixed skills are slow too, though I haven't shown that they could take seconds. Take long-list.txt
from test/target.sh, and `--target 99%`. With just its first 15 reserves, that takes 70 s to suggest
eight. With the first 20 it takes 291 s, and with all 30 it takes 74 s. (Up to four runs shared four
cores for these times.)

### For the owner to decide
README.md or NOTES.md names each of these, so they aren't counted as bugs.
- **A confirmed passenger can be counted as absent, and the report doesn't say so.** With
  `role a: 1`, `volunteer Mo: 0%` and `volunteer Quin: 50%, a, rides with Mo`, `--confirmed Quin`
  prints `Confirmed: Quin` and a chance of 0.00%, and never mentions Mo. The ticket says that Quin
  is certain to be there, and SPEC.md that Quin is absent. It's the open question in NOTES.md.
- **Someone who is listed again with a small change counts as two people,** and so can fill two
  places. That happens for `Ann` and `Ann.`, `Ann-Marie` and `Ann - Marie`, and `Νίκος` and `ΝΙΚΟΣ`,
  which is the usual way to write it in capitals. Only the head counts show it.
- **A roster that's cut short is still answered** if its last line is valid. Only the team at the
  top of the report shows it.
- **An out-of-reach target can need far more memory than its answer suggests.** Add `role nurse: 1`,
  which nobody can fill, to long-list.txt. `--target 90%` then takes 645 MB to say 0.00%.

### What I tried
- 4,000 drawn rosters of up to ten people and four roles, with chains of rides, ties, extreme
  chances, confirmations, and targets at and beside a group's chance. Apart from spacing, every line
  matched a separate model that goes through each turnout and uses Hall's theorem.
- 1,000 drawn rosters of 12 to 22 reserves, with a target at the next whole percent above the
  highest chance. None was much slower than a report with every reserve as a volunteer.
- Mistyped, empty, joined, repeated and non-UTF-8 option values. Names in other scripts, and names
  that look like keywords, chances or options. Roles with 0 and 2^63 - 1 places.
- An empty roster, one given twice, UTF-16, trailing NULs, a link, a folder, a pipe, the report fed
  back in, and a full or closed output. Each was answered or refused as README.md says.
- A team that's too large, at 50, 500 and 2048 MB. Each limit was kept to within 2 MB.

### What's called proved
Two slips, made in a scratch copy, left all 154 claims proved. README.md now says that these parts
are only tested.
- The report was made to halve the target, and to rank the reserves as if skills didn't matter.
- The check that a confirmed name is UTF-8 was turned round, which refuses every ordinary name.

## 2027-01-07, a second review, at 9f49c28
I looked where the review above didn't. I found no wrong answer, and one more bug of speed. The code
hasn't changed, so the bug above is still open.

### Bug: `--target` takes minutes to say that a target is out of reach
There are 10 volunteers and 14 reserves, each as likely as not to come, and nobody is a nurse.

    { echo 'role nurse: 1'
      seq 0 5 | sed 's/.*/role r&: 2/'
      for p in $(seq 0 23); do
        [ $p -lt 10 ] && kind=volunteer || kind=reserve
        echo "$kind p$p: 50%, r$((p % 6)), r$((p / 6)), r$(((p + 1) % 6))"
      done; } > no-nurse.txt
    tmp/main --target 90% no-nurse.txt

**The right answer** is `Out of reach. With every reserve invited: 0.00%, exactly 0` and its table,
in about 7 s. README.md says that a target that's out of reach takes about as much as a team in
which every reserve is a volunteer, and that team takes 7 s. The ticket for `--target` (TICKET.md at
fee2214) says that such a target shouldn't mean trying every group.

**The program** gives that answer after 449 s. With `--target 100%` it prints the same report, apart
from the `Target:` line, in 8 s. These are processor times, with up to four runs on four cores:

| Reserves | the first 12 | the first 13 | all 14 |
|-|-:|-:|-:|
| `--target 90%` | 45 s | 142 s | 449 s |
| `--target 100%` | 2.5 s | 4 s | 8 s |

Unlike in the bug above, there's no group to find. I saw it only where everyone had the same chance,
of 75% or less, and skills were varied. With everyone at 60%, `--target 50%` takes 451 s, but with
everyone at 80%, `--target 90%` takes 7 s. Drawn rosters showed it too: one took 166 s where its
team of volunteers took 1.3 s. Where every role had people with its skill, the delay was at most
about 9 s.

Without its first line, this roster is also a case for the bug above. It can then reach 57.17%, and
I stopped `--target 50%` after 900 s.

### For the owner to decide
- **A note before the colon becomes part of the name, and so is ignored.** With `role cook: 1`,
  `volunteer Ann: 50%` and `volunteer Bo (rides with Ann): 90%, cook`, the chance is 90%, where the
  ride would make it 45%. Only `including 0 passengers` shows it. It's the same without the
  brackets. `volunteer Bo (reserve):` and `volunteer #Bo:` both count as volunteers. NOTES.md allows
  such names, but its list of the slips that rule 6 can't catch doesn't have this one.
- **A long list of reserves can take a minute, even with no target.** A drawn team of 20 volunteers,
  with eight roles and 12 places, took 6 s with one reserve and 69 s with 30. README.md says that
  each reserve can repeat most of the work, but its table for teams stops at ten reserves.
- **A simple team with many roles is refused for memory.** Take 22 roles of one place, each with its
  own volunteer at 90%. The chance is just 0.9^22, but the command exits with 4 at 2048 MB. With 20
  it takes 486 MB. README.md only says that the default is usually enough for 20 volunteers.

### What I tried
Nothing else went wrong.
- About 200 runs with a target that's out of reach, or nearly so: fewer volunteers than places, a
  missing skill, equal chances, and a sole key holder whose chance equals the target. Most were
  timed against the same team with every reserve as a volunteer.
- 200 drawn sets of confirmations and targets on meal.txt from test/target.sh. The slowest took
  0.8 s, where the ticket for `--target` allows ten. All 22 given cases match byte for byte.
- Two teams of 24 with their lines in four orders each, which gave the same chances in about the
  same time. 3,000 volunteers, or a chain of 3,000 rides, took a second at most. 1,000 reserves took
  5 s, and I stopped 3,000 after 60 s, which is far beyond a small team.
- SIGINT, SIGTERM, SIGHUP and SIGQUIT, while reading and while working. Each ended it at once, with
  no report. Suspending it for 35 s didn't change the report.
- Input from a terminal, a FIFO, /dev/stdin and `<(...)`, slow non-blocking pipes in and out, a
  closed input, odd file names, an empty environment, one core, and the edges of `--memory`.
- A comment after a skill, a decimal comma, a wrapped line, `rides with Ann or Cy`, and two names
  after one `--confirmed`. Each was refused.

As the issue asked, I didn't go through what README.md calls proved again.
