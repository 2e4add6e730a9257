import ./samples { banquet_of }

test "fruits may be named in the plural, or with capitals" {
  expect banquet_of("Bananas mangoes mangosteen").platters.map(it => it.fruit).join(" ")
    == "banana mango mangosteen"
}

test "an order's platters are spread along the tables" {
  expect banquet_of("banana:2 longan:2 durian").platters.map(it => it.fruit).join(" ")
    == "banana longan durian banana longan"
}

test "a trunk carries all that was on its platter" {
  banquet = banquet_of("watermelon durian banana")
  expect banquet.trunks.map(trunk => trunk.load.mouthfuls) == [256, 28, 200]
  expect banquet.summary() == "3 platters, 484 mouthfuls, 229 satisfied monkeys"
}

test "a mouthful is traced back to its platter" {
  banquet = banquet_of("watermelon durian banana")
  expect [0, 1, 256, 257, 284, 285, 484, 485].map(mouthful => banquet.follow(mouthful)?.platter)
    == [none, 0, 0, 1, 1, 2, 2, none]
  expect banquet.tell(banquet.follow(300) else panic("it's a banana")) == """
    eaten as finger, mouthfuls 299 to 300
    grabbed in a fan from hand, mouthfuls 295 to 304
    grabbed in a fan from bunch, mouthfuls 285 to 334
    grabbed in a split from banana, mouthfuls 285 to 484
    stolen from platter 3 (banana)
    """
}
