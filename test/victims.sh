#!/bin/sh
# Tries the built program on suites with several victims or dependent tests, and counts their runs.
set -e
. "$(dirname "$0")/helpers.sh"

# Each run of a test, in the dealing or later, adds a line to the file runs.
make_worker < /dev/null
sed -i '/^while read/a echo >> runs' worker.sh

# Runs so many bystanders, one culprit and so many victims, which may take at most so many runs.
expect_one_search() {
  bystanders=$1 victims=$2 most_runs=$3
  rm -f runs
  { seq -f ': %g' "$bystanders"; echo x=1; seq -f '[ -z "$x" ] # %g' "$victims"; } > list
  run_list 1 -j 1 sh worker.sh
  {
    seq -f 'passed : %g' "$bystanders"
    printf 'passed x=1\n\n'
    for victim in $(seq "$victims"); do
      printf 'spoiled [ -z "$x" ] # %s\n    by x=1\n    The worker reported a failure.\n' "$victim"
    done
    printf '\n%s tests: %s passed, 0 broken, 0 erratic, %s spoiled\n' \
      $((bystanders + 1 + victims)) $((bystanders + 1)) "$victims"
  } | diff - out
  [ "$(wc -l < runs)" -le "$most_runs" ] || { echo "that took $(wc -l < runs) runs"; exit 1; }
}

expect_one_search 40 20 700
expect_one_search 0 400 10000

# A hunt among 400 tests and the one that they need, which is listed in their midst, does as well.
rm -f runs
seq -f '[ -n "$y" ] # %g' 400 | sed '200a y=1' > list
run_list 1 --hunt -j 4 sh worker.sh
expect_line out '401 tests: 1 passed, 0 broken, 0 erratic, 0 spoiled, 400 dependent'
[ "$(grep '^    needs ' out | sort -u)" = '    needs y=1' ]
[ "$(wc -l < runs)" -le 10000 ] || { echo "that took $(wc -l < runs) runs"; exit 1; }

# A known culprit that a victim doesn't need isn't named.
write_list a=1 b=1 c=1 '[ "$a$b" != 11 ]' '[ -z "$b" ]' '[ -z "$c" ]' > list
run_list 1 -j 1 sh worker.sh
diff - out <<'END'
passed a=1
passed b=1
passed c=1

spoiled [ "$a$b" != 11 ]
    by a=1
    by b=1
    The worker reported a failure.
spoiled [ -z "$b" ]
    by b=1
    The worker reported a failure.
spoiled [ -z "$c" ]
    by c=1
    The worker reported a failure.

6 tests: 3 passed, 0 broken, 0 erratic, 3 spoiled
END

# Nor is one that would spoil it, but ran after it.
cat > .spoiled-times.json <<'END'
{"milliseconds": {"c=1": 40, "[ -z \"$a$c\" ]": 30, "a=1": 20, "[ -z \"$a\" ]": 10}}
END
write_list a=1 '[ -z "$a" ]' c=1 '[ -z "$a$c" ]' > list
run_list 1 -j 1 sh worker.sh
diff - out <<'END'
passed a=1
passed c=1

spoiled [ -z "$a" ]
    by a=1
    The worker reported a failure.
spoiled [ -z "$a$c" ]
    by c=1
    The worker reported a failure.

4 tests: 2 passed, 0 broken, 0 erratic, 2 spoiled
END
