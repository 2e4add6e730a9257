# The Great Fruit Getaway

This command draws, in chalk, how the monkeys of Lopburi stole a banquet. You name the fruits, and it
gives you an SVG picture of their getaway. A trunk rises from each platter, as thick as the food
that's being carried, and it forks wherever another monkey grabs a share. The temple's three towers
are never drawn: they're where the routes go, with a monkey eating at every tip.

## Drawing a banquet

Build the program with Stet, from the top of this project, and lay a modest meal:

    stet build && cp tmp/main tmp/getaway && cd tmp
    ./getaway watermelon banana longan durian -o meal.svg

It saves the picture, and prints a summary on standard error:

    4 platters, 724 mouthfuls, 326 satisfied monkeys

Open meal.svg in a browser, and zoom in. Point at a monkey to see which mouthfuls it has, and from
which platter.

The house has watermelon, banana, longan, durian, mango, rambutan and mangosteen. `banana:12` lays
twelve platters of bananas, and if you name no fruit, you get the house feast, with some 2,200
monkeys. `--seed` gives another getaway. `--trace` goes over one mouthful's route in white, and tells
its story on standard error. Without `-o`, the picture is printed.

    ./getaway -o feast.svg
    ./getaway banana:12 mango:9 durian:3 --seed 7 > big.svg
    ./getaway --trace 2500 -o traced.svg

## Rewriting a fruit

Each fruit branches by its own rules. `./getaway --show-rules` prints
[the house rules](src/house.rules), which begin with the notation. A fruit in your own file replaces
the house's fruit of that name, or joins the menu.

    cat > mine.rules <<'END'
    fruit pomelo 210 blue round            # 210 mouthfuls, in blue chalk
      pomelo -> split half:2 half          # one monkey gets twice as much
      half -> zigzag 3 fan 5*segment       # fumbled three times, then shared among five
      segment over 3 -> split 2*segment | spray 4*segment
    END
    ./getaway pomelo:4 banana:3 --rules mine.rules -o pomelo.svg

A share written `bite=3` is exactly three mouthfuls, however large the fruit is:

    fruit corn 40 yellow oval
      corn over 4 -> zigzag 1 split bite=3 corn
      bite -> eat

It can go anywhere in a split, a fan or a spray, and the other shares divide the rest by their
weights. For 17 mouthfuls, `fan flesh 2*pip=3 flesh` gives 5, 3, 3 and 6. For 5, which is too little
for both pips, nothing is grabbed, and the monkey who has the food eats it all.

A rule is refused, with its line, if one above it always applies first, if it shares out a piece that
has no rule, or if no rule leads from the fruit to its piece (as when it's misspelled). A share with
both a weight and `=` is refused, and so is a fork in which every share has `=`.

You can shrink a fruit and keep its rules. A rule goes unused if its piece is too small for it even
with every share rounded up, if fixed shares need so much that its piece is never shared out, or if
only such rules lead to its piece. When the fruit is served, each of them gets one warning on
standard error, before the summary, and the rest draw the picture.

## Studying one platter

`--study PLATTER` lays the banquet as usual, and draws just that platter's getaway, spread over the
slate like a botanist's plate. PLATTER is a number, from 1 at the left, or a fruit, for its leftmost
platter. A split bends away like a bough, a fan is cupped and webbed, and a spray goes in straight
rays from a burst. Each kind of piece is named once, if there's room, and a house fruit's monkeys are
at least twice as tall as in the house feast. Point at a branch to see its piece, its mouthfuls and
the line of its rule. `--trace` works for that platter's mouthfuls.

A fork's shares go from left to right, as they're written. It may be turned round only if one of its
own shares keeps at least three quarters of its food, so that a cob sheds its bites on both sides.

A tally follows the summary, on standard error. With the pomelo above:

    ./getaway durian pomelo --rules mine.rules --study pomelo -o study.svg

It prints:

    2 platters, 238 mouthfuls, 114 satisfied monkeys
    platter 2 (pomelo): 113 monkeys, mouthfuls 29 to 238
    line 2: 1 branch
    line 3: 2 branches
    line 4: 53 branches (28 | 25)
    no rule: 113 branches
    eating 1 mouthful: 35 monkeys
    eating 2 mouthfuls: 59 monkeys
    eating 3 mouthfuls: 19 monkeys

Each branch counts once, for the first rule that applies to it. The lines are those of your file, or
of `--show-rules` for a fruit that you haven't rewritten. A rule with several moves also gives how
often the seed chose each.

## Limits

The command and its rules have these limits:
- The picture is always SVG. A name for it that ends in .png, .jpg, .jpeg, .gif, .webp, .bmp, .ppm or
  .pdf, in any mix of capitals, is refused, and nothing is written.
- An option that takes a value is refused if it's given twice, even with the same value, or once as
  `-o` and once as `--out`.
- The exit code is 2 for a mistake in the command or the rules, and 3 if the picture can't be written.
- Numbers are written without commas, and a share has no spaces in it. So write `1000` and `2*pip=3`.
- A route may have 1,000 branches. Each bite is a fork, so the cob above needs larger bites if it has
  more than 3,001 mouthfuls.
- If a fork would feed fewer than two monkeys, the one who has the food eats it all. So under
  `corn -> split bite=3 corn`, a cob's last bite is eaten as corn, and skips the bite's rules.

A picture can show only so much:
- With up to 30 monkeys in the temple, every route that's thick enough to see can be followed from its
  monkey to its platter. Routes may cross, but they keep apart where there's room, and one that has
  to run inside another is drawn on top, with a dark seam along each side. But the white line of a
  trace may hide a route that runs inside its own.
- With up to 500 monkeys in the temple, on a route of up to 40 forks, each fork is at least 5 units
  from the one before, on a slate that's 3,000 wide. A longer route spreads the rest as far as
  there's room. Paw prints that would run together shrink, so that a cob's can be counted.
- With up to 500 monkeys in the temple, every monkey's face shows, though bodies may overlap a little.
  But a traced monkey is large and in front, so in a crowd it may hide its neighbors.
- A very thin share, such as `stone=4` of 25,000, can't be seen in the temple without `--trace`. Nor
  can a banana's routes, beside a fruit of 100,000 mouthfuls.
- In a study, a monkey can cover its own twig.

A vast banquet isn't refused, and can run out of memory. Half a million monkeys take about 4 seconds
and 800 MB, and make a 250 MB file. Rules that make every route hundreds of forks long take about ten
times as long. A study of a million monkeys takes about 12 seconds and 2.2 GB. Parting the routes of
a small meal usually takes under 0.2 seconds.

## What's proved

The compiler proves these things of every banquet that's laid, whatever its rules:
- Each order gets its number of platters, and each platter's trunk carries all of its own fruit.
- Every branch follows the first rule that applies to it. It makes one of that rule's moves, with
  the handoffs, kind of fork and pieces that are written there.
- Food is eaten whole only if the move says so, no rule applies, there's too little for the fixed
  shares, or the fork would feed fewer than two monkeys.
- At a fork, a share written `=N` has exactly N mouthfuls. The weights divide the rest, and leave
  each share less than one mouthful from its exact fraction. Mouthfuls are numbered in the order
  that the shares are written.
- At every fork the shares' mouthfuls add up to their branch's, and the trunks' add up to the
  banquet's. A fork has at least two shares, and no branch is empty.
- Every mouthful is on exactly one trunk, and on exactly one share at each fork it reaches. Tracing
  it gives an unbroken route from that trunk to a tip.

It also proves these:
- A rewritten fruit replaces the house's fruit of that name, and no other.
- No rule that's accepted is hidden by one above it.
- A fruit of up to 1,000 mouthfuls is never refused for too long a route. If a larger one is, the
  line that's named is one of its own rules.
- A tally counts each branch once, under the rule and the move that it followed, and each monkey
  once, under the number of mouthfuls that it eats.
- No clock or outside chance affects how rules are read, or how a banquet is laid, tallied or drawn.

The proofs begin with rules and orders that have been read, and stop before a branch is given its
place on the slate. They don't rule out a crash, or running out of memory.

## What's only tested

Reading the rules, and putting the proved results into words, are only tested:
- Rules and orders are read as written. A rule is refused if nothing leads to its piece, none is
  refused which some seed would use, and a fruit's size has no say in that.
- A fruit of over 1,000 mouthfuls is refused only when a route would have more than 1,000 branches.
- Each unused rule gets one warning, in order, and no seed would use a rule that gets one.
- The seed picks each of a rule's moves about equally often.
- The summary and the top of a tally give the right number of monkeys, and the tally puts the proved
  counts into the right words.
- The story told by `--trace` and the monkeys' titles put the proved route into the right words.
- `--study` finds the right platter, and shows the branches and monkeys that it has in the temple.
- A picture isn't saved under another format's name, and a repeated option is refused.

All of the drawing is only tested, much of it by scripts that measure the SVG itself:
- Each branch is as wide as its mouthfuls and in its platter's chalk, shares lie edge to edge at a
  fork, each tip has its own monkey, and a trace marks the right route (test/picture.py).
- Monkeys aren't specks, and few are piled up, from one of them to 10,000. Paw prints shrink only when
  there's no room for them (test/sizes.py).
- A small temple's routes can be followed. test/follow.py lets one that's half a unit wide, or more,
  go unseen for less than 100 units, as it does at a shallow crossing. Of 2,000 made-up meals, 5
  missed that, by up to 40 units, in a tangle of zigzags at the foot of the temple.
- Forks keep their distance in the temple. Every face shows there, and the paw prints of a cob of up
  to 40 forks are apart (test/crowds.py).
- Splits, fans, sprays and zigzags each have their own shape.
- The routes make three towers, and made-up rules send none into the sky around them. The test
  measures a branch's middle line, so the edge of a thick one can overhang its tower.
- Nothing outlines the towers. test/outline.py wants a reason for every mark in the picture, allows
  seams only with up to 30 monkeys, and lets decorations cover only a tenth of the temple.
- In a study, widths add up, monkeys and paw prints are in their places, and all is within the frame.
  With up to 500 monkeys, no branches cross and no monkey hides another (test/study.py). Forks keep
  their shapes and their order, zigzags stay open, names are clear of the tree, and a house fruit's
  monkeys are twice as tall as in the feast.
- The same banquet, rules and seed give the same picture. test/run.sh has the checksums of seven
  temples and eight studies, so that a change to them is noticed.
- Huge numbers in a rule don't make a picture slow (test/effort.py), and long routes don't make it
  take more memory (slow/memory.py, which is run by hand).

The look of the chalk was checked by eye, in Chromium.

## Changing the program

From the top of the project, `stet prove` checks the proofs, and `stet test --scripts` runs the tests.
The scripts need Python 3.10 or later. [NOTES.md](NOTES.md) has the rules that a change has to keep.

- src/main.stet is the command.
- src/grammar.stet has the rules' types. notation.stet reads rules, sense.stet refuses senseless ones,
  and unused.stet finds those that get a warning.
- src/banquet.stet lays the platters. getaway.stet and shares.stet grow each one's tree, and
  tally.stet counts it.
- src/temple/ draws the whole banquet, and src/study/ draws one platter. Each begins at its
  picture.stet, and src/slate/ has what they both use.
