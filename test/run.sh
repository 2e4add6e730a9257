#!/bin/sh
# Runs the built program, $PROGRAM, in an empty folder.
set -eu

"$PROGRAM" watermelon banana durian --trace 300 > meal.svg 2> story
grep -qxF '3 platters, 484 mouthfuls, 229 satisfied monkeys' story
grep -qxF 'stolen from platter 2 (banana)' story

# Another run, in another setting, gives the same bytes.
TZ=Asia/Bangkok LC_ALL=C "$PROGRAM" watermelon banana durian --trace 300 -o again.svg 2> story
cmp meal.svg again.svg

# So does a later version of the program.
cat > pomelo.rules <<'END'
fruit pomelo 210 blue round
  pomelo -> split half:2 half
  half -> zigzag 3 fan 5*segment
  segment over 3 -> split 2*segment | spray 4*segment
END
test "$(cksum < meal.svg)" = '2907707685 119773'
test "$("$PROGRAM" | cksum)" = '2300820824 946641'
test "$("$PROGRAM" pomelo:4 banana:3 --rules pomelo.rules --seed 7 | cksum)" = '1508891627 325411'

# So do small meals, whose routes and monkeys make room for one another.
cat > small.rules <<'END'
fruit peach 200 orange round
  peach -> split flesh:2 flesh stone=4
  flesh -> eat
  stone -> eat
fruit corn 100 yellow oval
  corn over 4 -> zigzag 1 split bite=3 corn
  bite -> eat
END
for meal in peach:2 peach:10 corn 'mango --seed 4' 'corn --study 1'; do
  "$PROGRAM" $meal --rules small.rules 2> story
done > small
test "$(cksum < small)" = '1737510935 233912'

# A study names the lines of its rules, so these change if a rule of house.rules moves.
for fruit in watermelon banana longan durian mango rambutan mangosteen; do
  "$PROGRAM" --study "$fruit" 2> story
done > studies
test "$(cksum < studies)" = '2407422758 579853'

code=0
"$PROGRAM" turnip 2> refusal || code=$?
test "$code" = 2
grep -qF "there's no rule for" refusal

# A vast banquet, the widest of forks and the deepest of routes.
cat > extreme.rules <<'END'
fruit wide 100000 blue round
  wide -> spray 100000*wide
fruit deep 1000 blue oval
  deep -> split deep:1000000 pip
  pip -> eat
END
"$PROGRAM" watermelon:500 wide deep --rules extreme.rules -o vast.svg 2> story
grep -qxF '502 platters, 229,000 mouthfuls, 165,000 satisfied monkeys' story
test "$(grep -c 'href="#pose-' vast.svg)" = 165000

# Two mouthfuls are offered to a million monkeys, again and again.
cat > burst.rules <<'END'
fruit fig 20000 blue round
  fig -> spray 10000*bit
  bit -> spray 1000000*pip
  pip -> eat
END
timeout 30 "$PROGRAM" fig --rules burst.rules -o burst.svg 2> story
grep -qxF '1 platter, 20,000 mouthfuls, 20,000 satisfied monkeys' story

# A vast study is drawn whole, with each monkey in a place of its own.
"$PROGRAM" deep wide --study wide --rules extreme.rules -o vast.svg 2> story
grep -qxF 'platter 2 (wide): 100,000 monkeys, mouthfuls 1001 to 101000' story
test "$(grep 'href="#pose-' vast.svg | grep -o 'translate([^)]*)' | sort -u | wc -l)" = 100000
"$PROGRAM" deep --study 1 --rules extreme.rules -o deep.svg 2> story
test "$(grep -c 'href="#pose-' deep.svg)" = 1000

# The largest fruit, in as many fixed shares as it can fill, and in the largest that forks.
cat > fixed.rules <<'END'
fruit fig 1000000 blue round
  fig -> spray 999999*pip=1 pip
  pip -> eat
fruit peach 1000000 orange round
  peach -> split pip=999999 pip
  pip -> eat
END
"$PROGRAM" fig peach --rules fixed.rules --trace 1000001 > /dev/null 2> story
grep -qxF '2 platters, 2,000,000 mouthfuls, 1,000,002 satisfied monkeys' story
grep -qxF 'eaten as pip, mouthfuls 1000001 to 1999999' story
