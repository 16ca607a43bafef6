# Reviews

## 2027-01-07, at 15ef525
I found no wrong answer, and one bug of speed.

### Bug: `--target` takes minutes on a small roster with one role
    { echo 'role helper: 10'
      seq 5  | sed 's/.*/volunteer V&: 80%, helper/'
      seq 22 | sed 's/.*/reserve R&: 80%, helper/'; } > helpers.txt
    tmp/main --target 90% helpers.txt

**The right answer** is `Invite 10 reserves`, R1 to R10, at 93.89% (28654436352/30517578125), within
seconds. At least 10 of 15 people come with that chance, and 10 of 14 with only 87.02%. The reserves
are all alike, so the answer is the same for any list of ten or more. A binomial sum in Python gives
the whole table in 0.2 s.

**The program** gives that answer, but prints nothing until then:

| Reserves | 15 | 20 | 22 | 30 |
|-|-:|-:|-:|-:|
| Time | 2 s | 54 to 66 s | 200 s | stopped after 570 s |

It was also stopped after 570 s when the 30 had different chances, from 61% to 90%. README.md warns
that larger groups are slower, with no limit on time. But a coordinator with a few regulars and a
pool of casual helpers could well have this roster, and the longest time in README.md's table for
targets is 44 s.

Mixed skills are slow too, though I haven't shown that they could take seconds. Take long-list.txt
from test/target.sh, and `--target 99%`. With just its first 15 reserves, that takes 70 s to suggest
eight. With the first 20 it takes 291 s, and with all 30 it takes 74 s. (Up to four runs shared four
cores for these times.)

### For the owner to decide
README.md or NOTES.md names each of these, so they aren't counted as bugs.
- **A confirmed passenger can be counted as absent, and the report doesn't say so.** With
  `role a: 1`, `volunteer Mo: 0%` and `volunteer Quin: 50%, a, rides with Mo`, `--confirmed Quin`
  prints `Confirmed: Quin` and a chance of 0.00%, and never mentions Mo. The ticket says that Quin
  is certain to be there, and SPEC.md that Quin is absent. It's the open question in NOTES.md.
- **Someone who is listed again with a small change counts as two people,** and so can fill two
  places. That happens for `Ann` and `Ann.`, `Ann-Marie` and `Ann - Marie`, and `Νίκος` and `ΝΙΚΟΣ`,
  which is the usual way to write it in capitals. Only the head counts show it.
- **A roster that's cut short is still answered** if its last line is valid. Only the team at the
  top of the report shows it.
- **An out-of-reach target can need far more memory than its answer suggests.** Add `role nurse: 1`,
  which nobody can fill, to long-list.txt. `--target 90%` then takes 645 MB to say 0.00%.

### What I tried
- 4,000 drawn rosters of up to ten people and four roles, with chains of rides, ties, extreme
  chances, confirmations, and targets at and beside a group's chance. Apart from spacing, every line
  matched a separate model that goes through each turnout and uses Hall's theorem.
- 1,000 drawn rosters of 12 to 22 reserves, with a target at the next whole percent above the
  highest chance. None was much slower than a report with every reserve as a volunteer.
- Mistyped, empty, joined, repeated and non-UTF-8 option values. Names in other scripts, and names
  that look like keywords, chances or options. Roles with 0 and 2^63 - 1 places.
- An empty roster, one given twice, UTF-16, trailing NULs, a link, a folder, a pipe, the report fed
  back in, and a full or closed output. Each was answered or refused as README.md says.
- A team that's too large, at 50, 500 and 2048 MB. Each limit was kept to within 2 MB.

### What's called proved
Two slips, made in a scratch copy, left all 154 claims proved. README.md now says that these parts
are only tested.
- The report was made to halve the target, and to rank the reserves as if skills didn't matter.
- The check that a confirmed name is UTF-8 was turned round, which refuses every ordinary name.
