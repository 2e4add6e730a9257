# Notes

## Open questions about the spec
- Can every meal suggest three towers? A durian goes up whole, so it makes one route. One durian
  alone climbs one tower, and it takes three to mark all three.
- Does "as thick as the food" mean the same scale in every picture? We take it to mean one scale
  within a picture. A feast draws each mouthful thinner, so that its trunks fit on the tables.

## Rules that must always hold
1. The widths at every fork add up: no food appears or goes missing on the way up.
2. Any mouthful can be traced from the one monkey who eats it back to its own platter.
3. Each fruit branches by its own rule, and by my rule if I rewrite it. A rule that makes no sense
   is refused, with its line.
4. There's a monkey eating at every tip, in a place of its own, and nobody gets an empty share.
5. The towers are never outlined. The routes and the monkeys alone show them, even for a modest meal.
6. The same banquet, rules and seed always give the same drawing.
