import ../helpers { between }
import ../samples { any_banquet, banquet_of }
import ../temple/climb
import ../temple/picture as temple

fn titles_in(picture: Str) -> List<Text> {
  picture.split_text("<title>").list()[1..].map(it => "{it.cut('<').0}")
}

test "a study shows its platter's number and fruit, and no other platter" {
  picture = draw(banquet_of("durian banana mango"), 1, 1)
  labels = ["platter 2", "banana", "200 mouthfuls, 100 satisfied monkeys"]
  expect labels.all(label => picture.contains("aria-label=\"{label}\""))
  expect picture.contains("<title>platter 2 (banana): mouthfuls 29 to 228</title>")
  expect not picture.contains("durian") and not picture.contains("mango")
}

test "pointing at a branch gives its piece, its mouthfuls and its rule" {
  rules = "fruit fig 3 red round\nfig -> fan bit:2 bit\nbit over 1 -> eat"
  expect titles_in(between(draw(banquet_of("durian fig", 1, rules), 1, 1), "id=\"tree\"", "</g>"))
      .join("\n")
    == """
      fig (3 mouthfuls), mouthfuls 29 to 31, line 2
      bit (2 mouthfuls), mouthfuls 29 to 30, line 3
      bit (1 mouthful), mouthful 31, no rule
      """
}

test "a study has the branches and the monkeys that its platter has in the temple" (seed: Int) {
  meal = any_banquet(seed)
  at = seed.floor_mod(meal.platters.size)
  in_the_temple = climb.plan(meal, seed).limbs.filter(limb => limb.platter == at)
  expect crown.plan(meal, at).limbs.map(limb => limb.load).sorted_by(it => (it.first, it.mouthfuls))
    == in_the_temple.map(limb => limb.load).sorted_by(it => (it.first, it.mouthfuls))

  eaters = titles_in(draw(meal, at, seed)).filter(title => title.contains(", from platter"))
  expect eaters.sorted()
    == titles_in(temple.draw(meal, seed))
      .filter(title => title.ends_with(", from {meal.platter_label(at)}"))
      .sorted()
}

test "a durian leaves a print at each sore paw" {
  expect draw(banquet_of("durian:2 banana"), 0, 1).count("href=\"#sore-paw\"") == 15
}

test "each fan is webbed, and each spray has a burst" {
  rules = "fruit fig 120 red round\nfig -> split 2*half\nhalf -> fan 12*bit\nbit -> spray 5*bit"
  marks = between(draw(banquet_of("fig", 1, rules), 0, 1), "id=\"dust\"", "id=\"trails\"")
  expect marks.count("class=\"web\"") == 2 and marks.count("class=\"burst\"") == 24
}

test "a thick stem that's nibbled in sprays isn't buried in bursts" {
  rules = "fruit fig 300 red round\nfig -> spray fig:1000 pip\npip -> eat"
  marks = between(draw(banquet_of("fig", 1, rules), 0, 1), "id=\"dust\"", "id=\"trails\"")
  expect marks.count("class=\"burst\"") < 60
}

test "a twig that's too thin to see has a trail to point at, and a stout branch has none" {
  rules = "fruit fig 100000 red round\nfig -> split lump:99999 pip\nlump -> eat\npip -> eat"
  trails = between(draw(banquet_of("fig", 1, rules), 0, 1), "id=\"trails\"", "</g>")
  expect titles_in(trails).join("\n") == "pip (1 mouthful), mouthful 100000, line 4"
}

test "each kind of piece is named once" {
  names = between(draw(banquet_of("banana"), 0, 1), "id=\"labels\"", "id=\"paws\"")
  expect ["banana", "bunch", "hand", "finger"].all(
    piece => names.count("aria-label=\"{piece}\"") == 1
  )
}

test "a traced route is gone over from its platter to its monkey, and no branch moves" {
  meal = banquet_of("watermelon banana")
  (plain, traced) = (draw(meal, 1, 1), draw(meal, 1, 1, 300))
  route = between(traced, "id=\"route\"", "</g>")
  expect route.count("<path") == 4 and not plain.contains("id=\"route\"")
  for limb in crown.plan(meal, 1).limbs {
    expect route.contains(svg.course(limb.knots)) == limb.load.carries(300)
  }

  expect titles_in(traced).last() == "mouthfuls 299 to 300, from platter 2 (banana)"
  expect between(traced, "id=\"tree\"", "</g>") == between(plain, "id=\"tree\"", "</g>")
}
