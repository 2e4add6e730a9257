# The Great Fruit Getaway

Name a banquet's fruits, and get a chalk drawing, as SVG, of how Lopburi's monkeys stole it. A trunk
rises from each platter and forks wherever another monkey grabs a share. The temple's three towers
are never drawn: they're where the routes go, with a monkey eating at every tip.

    stet build && cp tmp/main tmp/getaway && cd tmp

    ./getaway -o feast.svg                                 # the house feast: some 2,200 monkeys
    ./getaway watermelon banana longan durian -o meal.svg  # a modest meal
    ./getaway banana:12 mango:9 durian:3 --seed 7 > big.svg
    ./getaway --trace 2500 -o traced.svg                   # follow one mouthful home

Open the picture in a browser, and zoom in. Point at a monkey to see which mouthfuls it has, and
from which platter. `--trace` goes over one mouthful's route in white, and tells its story on
standard error. The house has watermelon, banana, longan, durian, mango, rambutan and mangosteen.

## Rewriting the rules

`./getaway --show-rules` prints [the house rules](src/house.rules), which begin with the notation.
A fruit in your own file replaces the house's fruit of that name, or joins the menu.

    cat > mine.rules <<'END'
    fruit pomelo 210 blue round            # 210 mouthfuls, in blue chalk
      pomelo -> split half:2 half          # one monkey gets twice as much
      half -> zigzag 3 fan 5*segment       # fumbled three times, then shared among five
      segment over 3 -> split 2*segment | spray 4*segment
    END
    ./getaway pomelo:4 banana:3 --rules mine.rules -o pomelo.svg

The exit code is 2 for a mistake in the command or the rules, and 3 if the picture can't be written.
Half a million monkeys take about 4 seconds and 800 MB, and make a 250 MB file.

## What's proved, and what's tested

Proved, of the tree that any rules grow:
- At every fork the shares' mouthfuls add up to their branch's, and the trunks' add up to the
  banquet's. A fork has at least two shares, and no branch is empty.
- Every mouthful is on exactly one trunk, and on exactly one share at each fork it reaches. Tracing
  it gives an unbroken route from that trunk to a tip.
- Dividing by weights leaves each share less than one mouthful from its exact fraction.

Only tested:
- That rules are read and followed as written, and that a trunk carries all of its own platter.
- The drawing: each branch is as wide as its mouthfuls, shares lie edge to edge at a fork, each tip
  has its monkey, and the routes make three towers with sky between them. test/picture.py checks the
  forks and the monkeys from the SVG's own geometry.
- That the same banquet, rules and seed give the same picture.

That nothing outlines the towers, and that it looks like chalk, were checked by eye, in Chromium.
