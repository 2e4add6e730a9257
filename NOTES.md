# Notes

## Open questions about the spec
- May a trace hide what rules 15 and 16 ask to see? For now it may. The traced monkey is large and in
  front, so in a crowd it covers its neighbors' faces, and the white line covers a route that runs
  inside the traced one. The other way is to keep the monkey at its own size, as a study does.

## Rules that must always hold
1. The widths at every fork add up: no food appears or goes missing on the way up.
2. Any mouthful can be traced from the one monkey who eats it back to its own platter.
3. Each fruit branches by its own rule, and by my rule if I rewrite it. A rule that makes no sense
   is refused, with its line.
4. There's a monkey eating at every tip, in a place of its own, and nobody gets an empty share.
5. The towers are never outlined. The routes and the monkeys alone show them, even for a modest meal.
   But one or two durians needn't suggest three towers, as each makes only one route. A study has none.
6. The same banquet, rules and seed always give the same drawing. Those that give a picture today
   still give that picture, byte for byte, after a change to the program. A study's picture names
   the lines of its rules, so the house's rules have to stay on their lines of `--show-rules`.
7. Changing only a fruit's number of mouthfuls never gets its rules refused as unusable.
8. A warning never names a rule that some seed would use.
9. A study and its tally show the very getaway that the platter has in the temple, for the same
   banquet, rules and seed: the same forks, handoffs and numbered mouthfuls.
10. In a study of up to 500 monkeys, no branch's middle line crosses another's, and no monkey hides
    another. A larger one is still drawn whole, within the frame.
11. A monkey who grabs a share written `=N` carries off exactly N mouthfuls, whatever the weights
    beside it.
12. An option that I give is never dropped for a later one.
13. When there's too little for all of a fork's fixed shares, nobody grabs anything, and the monkey
    who has the food eats it.
14. In a temple of up to 500 monkeys, on a route of up to 40 forks, each fork is at least 5 units
    from the one before. Longer routes spread theirs as far as there's room.
15. In a temple of up to 500 monkeys, every monkey's face shows. Bodies may overlap a little, and the
    traced monkey may be large and in front.
16. With up to 30 monkeys in the temple, every route that's thick enough to see can be followed from
    monkey to platter. Routes may cross, but one that runs along inside another is plain to see there.

## Other rules
- `FRUIT:N` lays N platters, each with one trunk. They're spread along the tables among the others.
- A fruit may be named with capitals, or with `s` or `es` after it.
- A line of rules may end in LF, CR LF or CR.
- Mouthfuls are numbered from 1, platter by platter, from left to right.
- Numbers in rules and orders run from 1 to 1,000,000. Names have only a to z and hyphens, which are
  the letters that the chalk can write. A banquet's size is limited only by memory.
- A rule that the exact amounts merely skip is accepted, with no warning, as the second of
  `fig over 8 -> eat` and `fig -> eat` is for a fig of 12.
- A piece that only unused rules lead to is accepted with a warning, even if no size of fruit would
  get there, as pip is in `fig over 12 -> eat`, `fig -> fan 2*bit`, `bit over 6 -> fan 2*pip` and
  `pip -> eat`.
- If fixed shares always leave nothing for a piece, or its fork never has enough for them, that
  piece's rules get a warning. The fork's own rule gets none, since it does apply.
- Warnings come with the summary, so a command that fails prints only its error.
- A route may have 1,000 branches. The rule that would add another is refused, but only when a
  banquet and its seed get that far.
- Rounding favors later shares.
- If a fork would leave fewer than two monkeys with a mouthful, the one who has the food eats it all.
  So the last 3 mouthfuls of `corn -> split bite=3 corn` are eaten as corn, and not as a bite.
- There's one scale within a picture, and no least width. A feast draws each mouthful thinner, and
  beside a fruit of 100,000 mouthfuls, a banana's routes are too thin to see without `--trace`.
- In the temple, a fruit that's never shared gets one of the highest perches.
- A zigzag near the edge of a tower swings inward. Food that's bound for another tower crosses over
  low down, even if that squeezes its zigzag.
- There's a paw print at every handoff. The more there are, the smaller they get, so that they never
  bury the routes. With up to 1,000 in the temple, those of one platter shrink further where they'd
  run together, but to no less than 10 units across.
- A long stem's first 40 forks are spaced too, since the bites that leave it there have short routes.
- A stem that keeps four fifths of its monkeys at each fork, as a cob does, sheds its first bites to
  the other towers, low down. Then it climbs its own, which may take it up through the doorway.
- With up to 500 monkeys, a zigzag with one corner swings less, or the other way, if its paw print
  would be behind a monkey.
- With up to 30 monkeys, the trunks are together at most 800 wide, and routes bend aside for one
  another and for other routes' monkeys. That can blur the shape of a split, a fan or a spray.
- Where two of those routes touch, the thinner is on top, and up to 5 units of the other are rubbed
  out on each side of it.
- A trunk doesn't fork or zigzag until it's clear of the fruit on its platter.
- A monkey takes another pose to show a neighbor's face or a paw print. If no pose will show a face,
  the larger of the two monkeys shrinks.
- The traced monkey takes the pose that hides the fewest others, who stay as they are without it.
- A platter's label is left out when it would be too small to read.
- `--out` may not name the file of rules.

## Other rules, for a study
- A fruit that isn't served is refused by name. Any other PLATTER that isn't there, even `banana:2`,
  is refused with the number of platters.
- `--trace` refuses another platter's mouthful, and names that platter.
- A branch is tallied for its rule even if the fork would feed only one monkey, or has too little
  for its fixed shares. Handoffs make no new branches.
- Splits, fans and sprays can be told apart, at the twigs too.
- With up to 20 handoffs on every route, zigzags are open enough to count. The whole tree is drawn
  thinner if they need it. If some route has more, that stops when the trunk is about 13 wide, on a
  slate that's 3,000 wide.
- A twig that's too thin to see has a faint trail of dust, which can be pointed at. With more than
  10,000 monkeys there are no trails, webs or bursts.
- A fork may be turned round only so that a stem sheds its bites on each side in turn. The last few
  forks of a cob, where no share keeps three quarters, all go as written.
- The traced monkey keeps its size, so that it hides no other.
- A house fruit's monkeys are at least twice as tall as in the house feast.
- The line from a branch to its piece's name crosses other branches only if it has to.
