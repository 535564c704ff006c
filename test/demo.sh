#!/bin/sh
# Runs the README's demo, first with no saved times and then with them, and then its hunt.
set -e
. "$(dirname "$0")/helpers.sh"

needs python3
cp "$(dirname "$0")"/../demo/*.py .
python3 unittest_worker.py --list > list
for _ in first second; do
  rm -f printer.jam  # Otherwise the erratic test would pass in the second run.
  expect_exit 1 "$PROGRAM" -j 1 python3 unittest_worker.py < list
  expect_line out 'broken test_shop.Shop.test_rounding'
  expect_line out 'erratic test_shop.Shop.test_printer'
  expect_line out 'spoiled test_shop.Shop.test_tax'
  expect_line out '    by test_shop.Shop.test_duty_free'
  expect_line out '    | AssertionError: 100 != 110'
  expect_line out '7 tests: 4 passed, 1 broken, 1 erratic, 1 spoiled'
done

expect_exit 1 "$PROGRAM" --hunt -j 4 python3 unittest_worker.py < list
expect_line out '    by test_shop.Shop.test_duty_free'
expect_line out 'dependent test_shop.Shop.test_coupon_used'
expect_line out '    needs test_shop.Shop.test_coupon_added'
expect_line out '    | AssertionError: None != 20'
expect_line out '7 tests: 3 passed, 1 broken, 1 erratic, 1 spoiled, 1 dependent'

# What tests print, and what they do to the streams, changes neither the list nor any verdict.
mkdir noisy
cd noisy
cat > test_noisy.py <<'END'
import io, sys, unittest

print("loading", end="")

class Noisy(unittest.TestCase):
    def test_first(self): pass
    def test_rewraps(self): sys.stdout = io.TextIOWrapper(sys.stdout.detach(), encoding="utf-8")
END
python3 ../unittest_worker.py --list > list 2> /dev/null
run_list 0 -j 1 python3 ../unittest_worker.py
expect_line out 'passed test_noisy.Noisy.test_first'
expect_line out 'passed test_noisy.Noisy.test_rewraps'

# The same for each way to use each stream. A failed test's own output is quoted, and no other's.
unset PYTHONUNBUFFERED
export PYTHONDONTWRITEBYTECODE=1
for stream in sys.stdout sys.stderr; do
  for deed in "$stream.write('stray')" "os.write($stream.fileno(), b'stray')" "$stream.close()" \
    "$stream.detach()" "$stream = None" "os.close($stream.fileno())"; do
    cat > test_noisy.py <<END
import os, sys, unittest

if "--list" in sys.argv and "stray" in "$deed": $deed

class Noisy(unittest.TestCase):
    def test_1(self): print("last words", file=$stream); os._exit(1)
    def test_2(self): $deed
    def test_3(self): self.fail("the reason")
END
    python3 ../unittest_worker.py --list > list 2> /dev/null
    seq -f 'test_noisy.Noisy.test_%g' 3 | diff - list
    run_list 1 -j 1 --repeats 1 python3 ../unittest_worker.py
    expect_line out '    | last words'
    expect_line out 'passed test_noisy.Noisy.test_2'
    expect_line out '    | Traceback (most recent call last):'
    expect_line out '    | AssertionError: the reason'
    expect_line out '3 tests: 1 passed, 2 broken, 0 erratic, 0 spoiled'
  done
done
