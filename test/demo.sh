#!/bin/sh
# Runs the README's examples as they're written, first with no saved times and then with them.
set -e
. "$(dirname "$0")/helpers.sh"

needs python3
project=$(dirname "$0")/..
mkdir out demo
ln -s "$PROGRAM" out/spoiled
cp "$project"/demo/*.py demo

# Saves the README's nth block of commands in example.sh, and the report that follows in shown.
read_example() {
  awk -v n="$1" '
    /^```/ { kind = substr($0, 4); if (kind == "sh") seen++; next }
    seen == n && kind == "sh" { print > "example.sh" }
    seen == n && kind == "text" { print > "shown"; if (/^[0-9]+ tests:/) exit }
  ' "$project/README.md"
}

# The report has to end as the README shows, apart from the frames of a traceback.
run_example() {
  read_example "$1"
  expect_exit 1 sh -e example.sh
  sed -i '/^    | \.\.\.$/d' shown
  grep -v '^    |   ' out | tail -n "$(wc -l < shown)" | diff shown -
}

cd demo
for _ in first second; do
  run_example 2
  expect_line out 'broken test_shop.Shop.test_rounding'
  expect_line out 'erratic test_shop.Shop.test_printer'
  expect_line out 'spoiled test_shop.Shop.test_tax'
  expect_line out '    by test_shop.Shop.test_duty_free'
  expect_line out '    | AssertionError: 100 != 110'
  expect_line out '7 tests: 4 passed, 1 broken, 1 erratic, 1 spoiled'

  run_example 3
  expect_line out '    by test_shop.Shop.test_duty_free'
  expect_line out 'dependent test_shop.Shop.test_coupon_used'
  expect_line out '    needs test_shop.Shop.test_coupon_added'
  expect_line out '    | AssertionError: None != 20'
  expect_line out '7 tests: 3 passed, 1 broken, 1 erratic, 1 spoiled, 1 dependent'

  run_example 4
  expect_line out '3 tests: 2 passed, 0 broken, 0 erratic, 1 spoiled'
done
