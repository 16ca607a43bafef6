# Notes

## Open questions
None.

## Rules that must always hold
1. One person never fills two roles at once.
2. Passengers are absent whenever their ride is, even if they've confirmed.
3. Every chance is exact, whoever is invited. The chance of opening counts every turnout that can
   fill the roles, and no other.
4. The covered and uncovered chances total one, and no shortage is likelier than not opening.
5. The suggested reserve raises the exact chance at least as much as any other.
6. A target's answer is the one that trying every group would give. The suggested group really
   reaches it, no smaller group does, and none of its size has a higher chance. It's only called out
   of reach if no group reaches it.
7. A mistake is refused, and never quietly changes the answer. That goes for any in the roster, such
   as `rides with` in a person's name, and for a mistyped name after `--confirmed`.
8. The team that's shown is the team that the chances were worked out for.
9. The memory limit never changes an answer: the whole exact report is printed, or none of it.
10. Confirming someone never lowers the chance of opening.
11. Everyone shown as confirmed is certain to come, or has a line saying whom they depend on.

## Other rules
These are the ones that neither SPEC.md nor README.md gives.

### The roster
- A skill that isn't a role is refused, since it's probably misspelled. So are a name that's listed
  twice, a ride who isn't listed, a second ride and a roster with no roles. A skill that's repeated
  counts once.
- A passenger may have passengers of their own. Rides that go round in a circle are refused.
- A name can have spaces, but no comma or colon. A comment takes a whole line.
- Two names are the same if they differ only in case, in the kind or amount of space between words,
  in invisible characters, or in the style of a character (a curly apostrophe or quote, a long dash,
  a ligature or a full-width letter). Accents count, and so does whether there's a space at all. But
  the dot on an i doesn't, since `YILDIZ` is both `Yıldız` and `Yildiz` in capitals.
- A name with nothing visible is refused, and so is a role whose name starts with `rides with`.
- Outside a name or a comment, an invisible character is refused, apart from one byte-order mark at
  the very start of any line.
- A line ends at LF, CR LF, a lone CR, a vertical tab, a form feed, U+0085, U+2028 or U+2029.
- A chance needs a `%` or a `/`, since a bare 1 could mean either 1% or certainty.
- A number has to fit in 64 bits, so a percentage has at most 16 decimal places.
- Rule 7 can't catch a slip that leaves a valid roster: a wrong number, a skill or a line that's
  left out, a file that's cut short, a note in a name, or someone who is listed again under another
  name (`Ann` and `Anne`, `José` and `JOSE`, or with a look-alike letter from another alphabet).

### The team as read
- Its numbers have no commas. A passenger is any volunteer or reserve who has a ride.
- Those who have confirmed are listed in the roster's order and spelling.
- The lines of rule 11 are in the roster's order. Each names the first among the person's ride,
  their ride's ride and so on who isn't a volunteer at 100%, counting confirmations.
- Every role is shown, in the roster's order, even one with 0 places. It counts each volunteer and
  reserve with that skill once, whatever their chance or ride.
- The lines for those whose ride depends on a reserve come after the roles, in the roster's order.
  Each names the first reserve among the person's ride, their ride's ride and so on.

### The rest of the report
- A name is printed without its control characters and direction marks.
- Percentages are rounded to two places, with halves to even. Only a sure thing is shown as 0.00% or
  100.00%, and anything else that close as <0.01% or >99.99%.
- A gain is in percentage points, and is over inviting nobody, even in a target's table.
- If the only driver is also the only first aider, both skills are short.
- A tie between shortages goes to whichever role the roster lists first.
- A roster that has no reserves says `The roster lists no reserves.` in place of the suggestion and
  the ranking, whoever has confirmed.

### The options
- If a reserve rides with a reserve, both count toward a group's size.
- To break a tie between groups of one size, each is listed in the roster's order. At the first
  place where they differ, the person listed earlier wins.
- A target that's out of reach shows each shortage as a share of the closures that remain, and still
  exits with 0.
- Confirming a passenger doesn't invite a ride who is a reserve.
- Confirming a name twice is the same as once. If several names are refused, the error gives the
  first.
- Only memory limits a team's size, so nobody is refused by head count. An MB is 1,048,576 bytes.
