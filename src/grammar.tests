import ./figs { fig }
import ./notation { house_fruits, parse }

test "the first rule that applies is used" {
  fruit = parse(fig + "fig over 8 -> eat\nfig over 4 -> eat")[0]
  expect [9, 8, 5, 4].map(mouthfuls => fruit.rule_for("fig", mouthfuls)?.line) == [2, 3, 3, none]
}

test "a rewritten fruit replaces the house's, and the others stay" {
  fruits = rewrite(house_fruits(), parse("fruit banana 9 blue oval\nbanana -> eat"))
  expect fruits.size == house_fruits().size
  expect fruits.filter(fruit => fruit.name == "banana").map(fruit => fruit.mouthfuls) == [9]
}
