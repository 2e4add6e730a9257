# Reviews

## 2027-01-07, after fixed shares (85165b7)

I found three bugs, all in the drawing. I found no wrong count, no crash and no lost file.

### Bugs

Mending any of these changes some pictures, which rule 6 of NOTES.md forbids. So the owner has to
say which rule gives way.

**1. A larger cob doesn't climb, and most of its bites are drawn as one fork, under a blot.**

    fruit corn 100 yellow oval
      corn over 4 -> zigzag 1 split bite=3 corn
      bite -> eat

Run `getaway corn --rules mine.rules`. This is the README's corn, with 100 mouthfuls for 40.
- Right: a cob that "goes up the tower while each monkey takes a bite" (TICKET.md), in 32 forks with
  a handoff before each. NOTES.md lets a zigzag be squeezed, but says that paw prints "never bury
  the routes".
- Seen: the cob stops at the foot of the temple, at a height of 120, where the towers reach 1,221
  and 1,462. Its last 23 forks are all within 2 units of that height, so they look like one spray,
  however far you zoom in. Their paw prints run together, into a solid blot over the top of the
  trunk. Seeds 1 to 10 all pile the forks so.
- With 300 mouthfuls, 78 of the 99 forks are in such a pile, and 32 are in
  `watermelon corn longan durian`. Weights do it too, as in `zigzag 1 split corn:100 bite` with 300.
  The study of that cob of 300 is fine.

**2. In the temple, one monkey can be almost wholly hidden behind another.**

Run `getaway mango --seed 4`, and look at the left summit.
- Right: two monkeys, each "in a place of its own" (rule 4). There are only 75 on the whole temple.
- Seen: two routes lead to what looks like one monkey with two mangoes. The one with mouthfuls 28 to
  30 hangs right behind the one with 26 and 27, and its face and body can't be seen.
- Bug 1's picture has the same on its middle summit. Of seeds 1 to 100, a hanging monkey is that
  close behind another in 5 for `mango`, 8 for `rambutan` and 15 for `durian:12`.

**3. A study can draw a fork's shares from right to left.** This one is small.

    fruit peach 100 orange round
      peach -> split stone=70 flesh
      stone -> eat
      flesh -> fan skin=10 10*slice
      skin -> eat
      slice -> eat

Run `getaway peach --rules mine.rules --study 1`.
- Right: the skin at the fan's left, and then the slices. NOTES.md says that shares go from left to
  right, except on a stem that keeps nearly all of its food. The flesh has 30 mouthfuls of 100.
- Seen: the skin is at the far right, and the mouthfuls run from 100 at the left to 71 at the right.

### Known gaps, for the owner to decide
- A cob's last bite can skip its own rules. With `corn -> split bite=3 corn` and
  `bite -> fan 3*kernel`, a cob of 9 feeds 7 monkeys and not 9, as the last 3 mouthfuls are eaten as
  corn. Nothing warns of it.
- A fork that only sometimes has too little for its fixed shares gets no warning. With a fig of 20,
  `fig -> split part:3 part` and `part -> fan flesh 2*pip=3`, the smaller part is eaten whole, and
  the tally still counts it for the fan's line. This is the open question in NOTES.md.
- The README's corn is drawn with 3,001 mouthfuls, and refused with 3,002, for a route of more than
  1,000 branches. Rule 7 says that a change of size alone never gets rules refused as unusable.
- A fixed share's route fades away as its fruit grows. In a peach of 25,000, the monkey with
  `stone=4` floats in the temple's sky, with no branch that can be seen.

### What I tried
- 14,000 made-up files of rules, with fixed shares, huge weights and zigzags. Of the 12,298 that were
  accepted, none crashed. Those of up to 20,000 monkeys were also studied, and none gave a NaN or
  put two monkeys on one point.
- 1,670 cobs and made-up fruits, for routes in the sky and by the checks of test/study.py. One was
  flagged for a crossing, which went away when its curves were measured more finely.
- 4,371 studies, against their 6,543 warnings. No warned rule was used. With up to 30 monkeys, every
  piece was named.
- Odd names, numbers and uses of `=`, the ends of `--seed`, `--trace` and `--study`, a file of rules
  cut short, and `--show-rules` piped back in.
- Saving over the rules by a soft or a hard link, saving through a link, a full standard output, a
  refused command over an old picture, and four runs that save to one file at once.
- A million monkeys, in the temple and in studies, a million handoffs, and 300,000 platters. Each
  took under 15 s, except a million monkeys on a stem of 999 forks, which took 90 s in the temple.
  README.md warns of that.
- A dozen pictures, by eye, in Chromium.

## 2027-01-07, a second look (23e4df2)

I found two more bugs, both in the drawing, and no wrong count, crash or lost file. Mending either
changes some pictures, so rule 6 of NOTES.md stands in the way here too.

### Bugs

**1. In a small meal, a whole route can be lost inside another, so that its monkey seems to come from
the wrong platter.**

    fruit peach 200 orange round
      peach -> split flesh:2 flesh stone=4
      flesh -> eat
      stone -> eat

Run `getaway peach:2 --rules mine.rules`. This is the ticket's peach, with 200 mouthfuls for 25.
- Right: two forks of three shares, and six routes, each of which can be followed from its monkey to
  its own platter (SPEC.md, and rules 2 and 4). Most of the slate is bare. The stones are thick
  enough to see, and the stone of `getaway peach` can be followed all the way.
- Seen: four routes reach a monkey, and two of those seem to end in two monkeys. The right peach
  forks in two, as its stone runs inside the flesh beside it for 98% of the way. The left peach's
  stone joins the right peach's thickest share, low down, and never comes out. So the monkey on the
  middle summit, with mouthfuls 197 to 200 of platter 1, leads the eye back to platter 2.
- Its title is right. Of seeds 1 to 10, five have a route that's over 95% inside another. With the
  ticket's own 25 mouthfuls and seed 1, the right peach's stone is 87% inside.

**2. In a study, a monkey can cover its own twig and fork.** This one is small.

Run `getaway --study watermelon`, and find the monkey with mouthfuls 117 to 118. It's lounging just
left of the middle, at (-78, -1012) in the SVG.
- Right: a twig that can be pointed at for its piece and its rule (README.md), on a fork that can be
  seen to be a split (NOTES.md, "at the twigs too").
- Seen: the monkey seems to lie halfway along another's twig, with no fork there. In Chromium, none
  of 199 points along its twig gives the twig's title. Seeds 3 and 6 do the same to mouthfuls 241 to
  242, and the other seeds up to 10 are fine.

### Gaps, for the owner to decide
- A second `--rules` drops the first, with no warning. If a.rules rewrites the banana and b.rules
  adds a peach, `getaway banana --rules a.rules --rules b.rules` draws the house's banana, and exits
  with 0.
- The program writes its numbers with commas, but doesn't read them so. `fruit fig 1,000 blue round`
  is refused with "`1,000` isn't a number from 1 to 1,000,000", which doesn't say what to change.

### What I tried
- Pointing, in Chromium, at every branch and monkey of the house fruits' studies, a traced study,
  three cobs and four other fruits, and at all 2,239 monkeys of the feast. Only bug 2 turned up,
  there and twice in a fig that's halved down to 64 monkeys.
- That a house fruit's monkeys are twice as tall in a study as in the feast, on 1,107 platters from
  150 seeds. The least was 2.29 times.
- 2,500 studies of made-up rules with fixed shares and zigzags, for monkeys or trunks that shrink to
  nothing. None did. Also studies of 1,000 monkeys with long zigzags, and of 400 kinds of piece.
  None took 4 s.
- Two dozen pictures by eye, some zoomed in: meals of 3 to 16 monkeys, stout durians, 200 durians,
  52,500 monkeys, 100,000,000 mouthfuls, forks of two of each kind, and a trace over fine zigzags.
- Saving to a named pipe, a device, a folder and a file with another hard link, and over rules that
  come from standard input. Other ways to spell `--out`, empty and non-UTF-8 arguments, pieces named
  `fruit`, `eat`, `over` and `-`, and pasted arrows and spaces in the rules.
