# Notes

## Rules that must always hold
1. Every test that I list gets exactly one final verdict.
2. No test is blamed unless the reported sequence made the victim fail in the same way on a fresh worker, and the victim passed every retry alone. Each victim's blame is reproduced and confirmed for that victim. Blame that's found by a sweep meets every rule that other blame does.
3. Only tests that really ran before the victim, on its worker, are blamed, and in the order they ran.
4. A test is reported as passed exactly when it passed as it was dealt, and in a hunt in both sweeps too, whatever it does in a retry or as a predecessor in a replay. One that passed alone is never called broken, and in a hunt, nor is one that has passed anywhere, even in another test's replay.
5. Nothing that a test prints is taken for a verdict.
6. The longest tests are dealt first.
7. A test that hangs or crashes doesn't stop the run, and no process is left running afterward.
8. During a sweep, a retry or a replay, no other worker is running.
9. Once any worker has got ready, a failed start never costs me the report, and every listed test is in it exactly once.
10. A worker that fails to start is never counted as a test's failure, or as evidence for any verdict but `unjudged`.
11. Helpers are named only if the test passed after just that sequence on a fresh worker and failed every retry alone, and they really ran before it on one worker, in that order.
12. Once the time for judging is up, I have the report within 5 seconds, however long a test or its worker would have taken.
13. A limit on judging that isn't reached changes nothing.
14. The demo's worker runs the very tests that it lists, and a test that's run alone passes there exactly when the standard runner passes it. There are two exceptions. A test that needs the terminal is suspended until it runs out of time, and a test that crashes Python as it exits has already passed.
15. Starting the program from a parallel build changes no verdict.

## Other rules
- Names are trimmed, blank lines are skipped, and a name that's listed twice is one test. A list that's empty, isn't UTF-8 or has a control character in a name is refused.
- Tests with no saved time are dealt first, and ties go in the order of the list. A test's saved time is that of its latest dealt run, even if it failed.
- A times file that can't be understood is refused before any test runs, and is left alone. One that can't be saved only gets a warning.
- A worker is kept after a test fails, and replaced if it dies or runs out of time. Retries begin once the dealing and any sweeps are over.
- A worker takes its first test only when it's ready, so one that's slow to start may get none. The dealing still waits for it to get ready or fail.
- Failures are alike if they end in the same way: the answer `fail`, the same exit code, the same signal, or running out of time. What's printed isn't compared.
- A fresh worker is a new process, in the same folder and with the same variables.
- The runner takes it that make started it if `MAKELEVEL` is set, or the flags name a jobserver. Otherwise a `-j` in `MAKEFLAGS` is the user's own, and workers get it.
- Failed tests are judged one at a time, in the order of the list.
- Once a victim has passed its retries alone, the tests of its history that are already blamed for another are replayed first, in the order they ran. If that reproduces its failure, that sequence is shortened and confirmed. If it doesn't, or stops doing so as it's confirmed, the whole history is searched.
- One culprit followed by 400 victims takes at most 10,000 runs of a test, at the default `--repeats`.
- Before suspects are blamed, the victim has to fail after them and then pass alone, `--repeats` more times in a row. If no suspects are confirmed, it's erratic. If it fails alone meanwhile, it's erratic at once, with no further search.
- In a replay, a predecessor may fail. If it ends the worker, that replay has reproduced nothing.
- If several sequences would each spoil a test, just one is reported.
- A worker's standard input is empty. After its last test it has 2 seconds to exit. Then, or when a test or the judging runs out of time, it gets SIGTERM, and SIGKILL 2 seconds later. All that it started is killed with it. The exception to rule 7 is a test that sends SIGKILL to its worker's parent, which is the process that tracks them.
- The time limit keeps running while the runner is suspended, as by Ctrl-Z, so a test that prints a lot meanwhile can run out of time.
- A run that finishes prints nothing on standard error, unless a start fails, it has trouble saving its times, or it meets a process that it isn't allowed to kill.
- The report is printed at the end. It has the passed, broken, erratic, spoiled, dependent and unjudged tests, in that order, and each group is in the order of the list. The totals only count the dependent and the unjudged if there are any. It quotes the last 2,000 bytes that a failed test printed, with control characters replaced.

## Other rules, with `--hunt`
- The times are saved before the sweeps, which don't change them. The sweeps are tried even if a worker wouldn't start during the dealing.
- A test that ends its worker in the first sweep is still in the second.
- A test is judged from its first failure (dealt, then forward, then reverse), and what that worker had run before it.
- A test that's first on its worker in a sweep has run alone, and is erratic as soon as a retry disagrees with that. Being dealt first doesn't count, since other workers may be running.
- A test that fails every retry alone, but has passed, has the history of its first pass replayed and shortened until no one test can be dropped. It then has to pass after those helpers and fail alone, `--repeats` more times in a row, to be dependent. The report shows the last of those failures.
- If a test's first pass is in another's replay, its helpers are sought among the tests before it there. If it had already been found broken, that search comes after all the other tests are judged.
- If no helpers are confirmed, as when nothing ran before its first pass, it's erratic, and the report shows its first failure. If it passes alone as they're confirmed, it's erratic at once.
- The tests of that history that are already named as another's helpers are tried first, as known culprits are. One helper and 400 tests that need it take at most 10,000 runs of a test, at the default `--repeats`.
- If a worker won't start for a sweep, no more are started. A test that has failed is then unjudged, with its first failure, and so is one that has only passed but missed a sweep.

## Other rules, with `--judge-time`
- A run that's cut off by the end of the time is evidence of nothing, even for a test that first failed by running out of its own time. A worker that's cut off as it gets ready isn't a failed start.
- A run counts if its test had answered, died or run out of its own time by then. So a test whose last run is in gets its verdict, though its worker still has to be stopped.
- A search that's cut off names nobody, and its test is unjudged, with its first failure. So is a test that was found broken in a hunt, has since passed in another's replay, and hasn't had its helpers sought.
- Whichever comes first, a failed start in a sweep or the judging, or the end of the time, gives its line to all the failures that are still to be judged.

## Other rules, for the demo's worker
- A name that's given by hand is loaded as `python3 -m unittest NAME` loads it, so a class's name doesn't take in the tests that `load_tests` makes of it.
- `--list` prints a shared name once for each test that has it, and refuses a suite with a module that won't load. A worker still starts on such a suite, but a name that gives it nothing to run then ends it, with the loader's errors.
- A suite of the user's own class, as from `load_tests`, is run around each of its tests.
- A name with a line break is listed as several, and each of them runs the test.
- A process that a test forks never answers. If it comes back from the test, it exits, with 0 if the test passed in it and otherwise with 1.
- It moves the protocol's pipes to descriptors from 100 up, and the programs that its tests run don't inherit them.
