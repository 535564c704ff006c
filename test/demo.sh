#!/bin/sh
# Runs the README's demo, first with no saved times and then with them, and then its hunt.
set -e
. "$(dirname "$0")/helpers.sh"

needs python3
cp "$(dirname "$0")"/../demo/*.py .
python3 unittest_worker.py --list > list
for _ in first second; do
  rm -f printer.jam  # Otherwise the erratic test would pass in the second run.
  expect_exit 1 "$PROGRAM" -j 1 python3 unittest_worker.py < list
  expect_line out 'broken test_shop.Shop.test_rounding'
  expect_line out 'erratic test_shop.Shop.test_printer'
  expect_line out 'spoiled test_shop.Shop.test_tax'
  expect_line out '    by test_shop.Shop.test_duty_free'
  expect_line out '    | AssertionError: 100 != 110'
  expect_line out '7 tests: 4 passed, 1 broken, 1 erratic, 1 spoiled'
done

expect_exit 1 "$PROGRAM" --hunt -j 4 python3 unittest_worker.py < list
expect_line out '    by test_shop.Shop.test_duty_free'
expect_line out 'dependent test_shop.Shop.test_coupon_used'
expect_line out '    needs test_shop.Shop.test_coupon_added'
expect_line out '    | AssertionError: None != 20'
expect_line out '7 tests: 3 passed, 1 broken, 1 erratic, 1 spoiled, 1 dependent'
