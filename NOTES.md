# Notes

## Open questions
None.

## Rules that must always hold
1. One person never fills two roles at once.
2. Passengers are absent whenever their ride is, even if they've confirmed.
3. The chance of opening is exact, whoever is invited: it counts every turnout that can fill the
   roles, and no other.
4. The covered and uncovered chances total one.
5. The suggested reserve raises the exact chance at least as much as any other.
6. A mistake in the roster is refused, and never quietly changes the answer.
7. The chance of each shortage is exact, and is never more than the chance of not opening.
8. The team that's shown is the team that the chances were worked out for.
9. The memory limit never changes an answer: the whole exact report is printed, or none of it.
10. The suggested group really reaches the target. No smaller group does, and none of its size has a
    higher chance.
11. A target is only called out of reach if no group reaches it.
12. Confirming someone never lowers the chance of opening.
13. A mistyped name after `--confirmed` is refused, and never quietly left out.
14. `rides with` in a person's name is always refused.
15. Everyone shown as confirmed is certain to come, or has a line saying whom they depend on.
16. However quickly it's found, a target's answer is the one that trying every group would give.

## Other rules
- Nobody is refused by head count, and nothing is estimated. An MB is 1,048,576 bytes.
- Reading the roster and marking who has confirmed are outside the memory limit, so a mistake exits
  with 1, and an unknown name with 2, whatever the team's size. All the work after that is inside
  it, including a target's.
- People cancel independently, apart from rides.
- A passenger's chance is the chance that they come if their ride does.
- A skill is short if one more person with it would fill another place. If the only driver is also
  the only first aider, both are short.
- Only people whom the roster lists as reserves are invited: one at a time in the ranking, and any
  set of them together for a target. A reserve may cancel like anyone else.
- Someone who has confirmed has a chance of 100%, whatever the roster gives them. A reserve who has
  confirmed is a volunteer in every rule here, and throughout the report.
- Confirming a passenger doesn't confirm their ride, or invite a ride who is a reserve.
- A name after `--confirmed` matches as it does within the roster, and twice is the same as once.
  If several aren't people in the roster, the error gives the first. A mistake in the roster comes
  before that. A name that isn't UTF-8 is nobody's.
- If every reserve has confirmed, `No reserve is left to invite.` replaces the suggestion and the
  ranking. A roster that has none says `The roster lists no reserves.`
- Rule 6 can't catch a slip that leaves a valid roster: a wrong number, a skill or a line that's
  left out, a file that's cut short, a note in a name, or someone who is listed again under another
  name (`Ann` and `Anne`, `José` and `JOSE`, or with a look-alike letter from another alphabet). So
  every report begins with the team as it was read.
- That starts with the numbers of volunteers, reserves and passengers, without commas. A passenger
  is any volunteer or reserve who has a ride.
- If anyone has confirmed, the very next line lists them, in the roster's order and spelling.
- The lines of rule 15 come directly under it, in the roster's order. Each names the first among the
  person's ride, their ride's ride and so on who isn't a volunteer at 100%, counting confirmations.
- Then comes every role, in the roster's order, even one with 0 places. It counts each volunteer and
  reserve with that skill once, whatever their chance or ride.
- Then each person whose ride depends on a reserve gets a line, in the roster's order. It names the
  first reserve that you reach by going to their ride, then their ride's ride, and so on.
- A tie between reserves, or between shortages, goes to whichever the roster lists first.
- A passenger may have passengers of their own. Rides that go round in a circle are refused.
- Someone who rides with a reserve only comes if that reserve is invited. If they're both reserves,
  both count toward a group's size.
- A skill that isn't a role is refused, since it's probably misspelled. So are a name that's listed
  twice, a ride who isn't listed, a second ride and a roster with no roles. A skill that's repeated
  counts once.
- A name can have spaces, but no comma or colon. A comment takes a whole line.
- Two names are the same if they differ only in case, in the kind or amount of space between words,
  in invisible characters, or in the style of a character (a curly apostrophe or quote, a long dash,
  a ligature or a full-width letter). Accents count, and so does whether there's a space at all. But
  the dot on an i doesn't, since `YILDIZ` is both `Yıldız` and `Yildiz` in capitals.
- A name with nothing visible is refused, and so is a role whose name starts with `rides with`.
- A name is printed without its control characters and direction marks. Outside a name or a comment,
  an invisible character is refused, apart from one byte-order mark at the very start of any line.
- A line ends at LF, CR LF, a lone CR, a vertical tab, a form feed, U+0085, U+2028 or U+2029.
- A chance needs a `%` or a `/`, since a bare 1 could mean either 1% or certainty.
- A number has to fit in 64 bits, so a percentage has at most 16 decimal places.
- Percentages are rounded to two places, with halves to even. Only a sure thing is shown as 0.00% or
  100.00%, and anything else that close as <0.01% or >99.99%.
- A reserve's gain is in percentage points.
- A target is written like a chance in the roster. It's reached by an equal or higher exact chance.
- To break a tie between groups of one size, each is listed in the roster's order. At the first
  place where they differ, the person listed earlier wins.
- A target's table has the best group of each size up to the suggested one, apart from a size that's
  no better than a smaller one, or than inviting nobody. Its gains are over inviting nobody.
- A target that's out of reach shows the shortages with every reserve invited, as shares of the
  closures that remain. It still exits with 0.
- Beside a team like the 12 volunteers of test/target.sh, any target takes ten seconds at most with
  up to 30 reserves who have the same skills, and neither give nor take a ride.
- Beyond the usual report, saying that a target is out of reach takes at most five times as long as
  a team in which every reserve is a volunteer, plus a second.
