// Banquets for other modules' tests.
import ./banquet { Banquet, Order }
import ./grammar

pub fn banquet_of(menu: Str, seed: Int = 1, rules: Str = "") -> Banquet {
  fruits = grammar.rewrite(grammar.house_fruits(), grammar.parse(rules))
  var orders = List<Order>()
  for word in menu.words() { orders.push(banquet.read_order(word, fruits)) }
  banquet.lay(orders, seed)
}
