#!/bin/sh
# Lets the time for judging run out just as 10,000 broken tests, at the end of a long list, have
# passed in another's replay. It takes 3 minutes. Run it in an empty folder, with $PROGRAM set.
set -e
. "$(dirname "$0")/../test/helpers.sh"

# The victim stalls in the first replay that drops the test that clears x.
make_worker <<'END'
victim() {
  [ "$a$b$x" != 111 ] || { trap 'date +%s%N > stopped' TERM; sleep 1000; }
  [ "$a$b" != 11 ]
}
END
{
  echo 'x=1; a=1'
  seq -f ': %g' 200000 | sed '75000a x='
  seq -f 'b=1; [ -n "$x" ] # %g' 10000
  echo victim
} > list
run_list 2 --hunt -j 1 --repeats 1 --timeout 1h --judge-time 150s sh worker.sh
expect_prompt_report
echo "the report came $late ms after the time was up"
expect_line out '210,003 tests: 200,002 passed, 0 broken, 0 erratic, 0 spoiled, 10,001 unjudged'
