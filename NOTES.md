# Notes

## Rules that must always hold
1. The widths at every fork add up: no food appears or goes missing on the way up, and nobody gets an
   empty share.
2. Any mouthful can be traced from the one monkey who eats it back to its own platter.
   - With up to 30 monkeys in the temple, every route that's thick enough to see can be followed all
     the way. Routes may cross, but one that runs along inside another is plain to see there. The
     white line of a trace may hide a route that runs inside its own.
   - In a study of up to 500 monkeys, no branch's middle line crosses another's.
3. Each fruit branches by its own rule, and by my rule if I rewrite it. A rule that makes no sense
   is refused, with its line, but changing only a fruit's number of mouthfuls never gets its rules
   refused as unusable. A warning never names a rule that some seed would use.
4. There's a monkey eating at every tip, in a place of its own.
   - In a temple of up to 500 monkeys, every monkey's face shows, though bodies may overlap a little.
     The traced monkey is large and in front, and may hide its neighbors' faces.
   - In a study of up to 500 monkeys, no monkey hides another, so the traced one keeps its size.
5. The towers are never outlined. The routes and the monkeys alone show them, even for a modest meal.
   But one or two durians needn't suggest three towers, as each makes only one route. A study has
   no towers.
6. The same banquet, rules and seed always give the same drawing, byte for byte, even after a change
   to the program. A study's picture names the lines of its rules, so the house's rules have to stay
   on their lines of `--show-rules`.
7. A study and its tally show the very getaway that the platter has in the temple, for the same
   banquet, rules and seed: the same forks, handoffs and numbered mouthfuls. However large it is, it's
   drawn whole, within the frame.
8. A monkey who grabs a share written `=N` carries off exactly N mouthfuls, whatever the weights
   beside it. When there's too little for all of a fork's fixed shares, nobody grabs anything, and the
   monkey who has the food eats it.
9. In a temple of up to 500 monkeys, on a route of up to 40 forks, each fork is at least 5 units from
   the one before. That goes for a long stem's first 40 forks too, since the bites that leave it there
   have short routes. Its later forks are spread as far as there's room.
10. An option that I give is never dropped for a later one.

## Other rules, for the command and the notation
- An order's platters are spread along the tables, among the others.
- A fruit may be named with capitals, or with `s` or `es` after it.
- Mouthfuls are numbered from 1, platter by platter, from left to right.
- `--out` may not name the file of rules.
- A line of rules may end in LF, CR LF or CR.
- Numbers in rules and orders run from 1 to 1,000,000. Names have only a to z and hyphens, which are
  the letters that the chalk can write.
- Rounding favors later shares.
- The rule that would take a route past 1,000 branches is refused only when a banquet and its seed get
  that far.
- A rule that the exact amounts merely skip is accepted, with no warning, as the second of
  `fig over 8 -> eat` and `fig -> eat` is for a fig of 12.
- A piece that only unused rules lead to gets a warning, and isn't refused, even if no size of fruit
  would get there, as with pip in `fig over 12 -> eat`, `fig -> fan 2*bit`, `bit over 6 -> fan 2*pip`
  and `pip -> eat`.
- When fixed shares keep a piece from ever being shared out, the fork's own rule gets no warning,
  since it does apply.
- Warnings come with the summary, so a command that fails prints only its error.

## Other rules, for both pictures
- There's one scale within a picture, and no least width, so a feast draws each mouthful thinner.
- There's a paw print at every handoff.
- A platter's label is left out when it would be too small to read.
- A trunk doesn't fork or zigzag until it's clear of the fruit on its platter.

## Other rules, for the temple
- A fruit that's never shared gets one of the highest perches.
- A stem that keeps four fifths of its monkeys at each fork, as a cob does, sheds its first bites to
  the other towers, low down. Then it climbs its own, which may take it up through the doorway.
- A zigzag near the edge of a tower swings inward. Food that's bound for another tower crosses over
  low down, even if that squeezes its zigzag.
- The more paw prints there are, the smaller they get, so that they never bury the routes. With up to
  1,000, those of one platter shrink further where they'd run together, but to no less than 10 units
  across.
- With up to 500 monkeys, a zigzag with one corner swings less, or the other way, if its paw print
  would be behind a monkey.
- With up to 30 monkeys, the trunks are together at most 800 wide, and routes bend aside for one
  another and for other routes' monkeys. That can blur the shape of a split, a fan or a spray. Where
  two routes still touch, the thinner is on top, and its seams are up to 5 units wide.
- A monkey takes another pose to show a neighbor's face or a paw print. If no pose will show a face,
  the larger of the two monkeys shrinks. The traced monkey takes the pose that hides the fewest
  others, who sit as they do with no trace.

## Other rules, for a study
- A fruit that isn't served is refused by name. Any other PLATTER that isn't there, even `banana:2`,
  is refused with the number of platters.
- `--trace` refuses another platter's mouthful, and names that platter.
- A branch is tallied for its rule even if the fork would feed only one monkey, or has too little
  for its fixed shares. Handoffs make no new branches.
- Splits, fans and sprays keep their shapes at the twigs.
- With up to 20 handoffs on every route, zigzags are open enough to count. The whole tree is drawn
  thinner if they need it. If some route has more, that stops when the trunk is about 13 wide, on a
  slate that's 3,000 wide.
- A twig that's too thin to see has a faint trail of dust, which can be pointed at. With more than
  10,000 monkeys there are no trails, webs or bursts.
- The line from a branch to its piece's name crosses other branches only if it has to.
