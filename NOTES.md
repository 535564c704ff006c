# Notes

## Rules that must always hold
1. Every test that I list gets exactly one final verdict.
2. Culprits or helpers are named only once just that sequence has been run on a fresh worker and confirmed for that very test, however they were found. After its culprits, a test failed in the same way as at first, and it passed every retry alone. After its helpers, a test passed, and it failed every retry alone.
3. Culprits and helpers really ran before the test, on its worker, and are named in the order they ran.
4. A test is reported as passed exactly when it passed as it was dealt, and in a hunt in both sweeps too, whatever it does in a retry or as a predecessor in a replay.
5. A test that passed alone is never called broken. In a hunt, nor is one that has passed anywhere, even in another test's replay.
6. Nothing that a test prints is taken for a verdict.
7. The longest tests are dealt first.
8. A test that hangs or crashes doesn't stop the run, and no process is left running afterward. The exception is a test that sends SIGKILL to its worker's parent, which is the process that tracks them.
9. During a sweep, a retry or a replay, no other worker is running.
10. Once any worker has got ready, a failed start never costs me the report, or any test its place in it.
11. A worker that fails to start is never counted as a test's failure, or as evidence for any verdict but `unjudged`.
12. Once the time for judging is up, I have the report within 5 seconds, however long a test or its worker would have taken.
13. A limit on judging that isn't reached changes nothing.
14. The demo's worker runs the very tests that it lists, and a test that's run alone passes there exactly when the standard runner passes it. There are two exceptions. A test that needs the terminal is suspended until it runs out of time, and a test that crashes Python as it exits has already passed.
15. Starting the program from a parallel build changes no verdict.

## Other rules

### The list and the times
- Names are trimmed, blank lines are skipped, and a name that's listed twice is one test. A list that's empty, isn't UTF-8 or has a control character in a name is refused.
- Tests whose times are equal or unknown are dealt in the order of the list.
- A test's saved time is that of its latest dealt run, even if it failed, and tests that weren't dealt keep theirs. The times are saved before the sweeps, which don't change them.
- A times file that can't be understood is refused before any test runs, and is left alone. One that can't be saved only gets a warning.

### Workers
- A worker is kept after a test fails, and replaced if it dies or runs out of time.
- A worker takes its first test only when it's ready, so one that's slow to start may get none. The dealing still waits for it to get ready or fail.
- The runner takes it that make started it if `MAKELEVEL` is set, or the flags name a jobserver. Otherwise a `-j` in `MAKEFLAGS` is the user's own, and workers get it.

### Sweeps
- The sweeps are tried even if a worker wouldn't start during the dealing.
- A test that ends its worker in the first sweep is still in the second.
- A test that's first on its worker in a sweep has run alone, and is erratic as soon as a retry disagrees with that. Being dealt first doesn't count, since other workers may be running.

### The search for culprits or helpers
- Culprits are sought among the tests that ran on the same worker before a test's first failure, and helpers among those before its first pass. If that pass is in another's replay, and the test had already been found broken, its search comes after all the other tests are judged.
- Those that are already named as another's culprits, or helpers, are replayed first, in the order they ran. If they don't reproduce the failure or the pass, or stop doing so as they're confirmed, the whole history is searched.
- A sequence that reproduces it is shortened until no one test can be dropped. If several sequences would do, just one is reported.
- To confirm a sequence, the test is run after it and then alone, `--repeats` more times in a row, and the report shows the last failure among those runs. If no sequence is confirmed, as when nothing ran before the test, it's erratic. If a run alone disagrees with its retries, it's erratic at once, with no further search.
- In a replay, a predecessor may fail. If it ends the worker, that replay has reproduced nothing.
- One culprit and 400 victims, or one helper and 400 tests that need it, take at most 10,000 runs of a test, at the default `--repeats`.

### When the judging is cut off
- A run that's cut off by the end of the time is evidence of nothing, even for a test that first failed by running out of its own time. A worker that's cut off as it gets ready isn't a failed start.
- A run counts if its test had answered, died or run out of its own time by then. So a test whose last run is in gets its verdict, though its worker still has to be stopped.
- A search that's cut off names nobody, and its test is unjudged. So is a test that was found broken in a hunt, has since passed in another's replay, and hasn't had its helpers sought.
- Whichever comes first, a failed start in a sweep or the judging, or the end of the time, gives its line to all the failures that are still to be judged.

### What's printed
- The report is printed at the end, and nothing else goes to standard output. It has the passed, broken, erratic, spoiled, dependent and unjudged tests, in that order, and each group is in the order of the list. The totals only count the dependent and the unjudged if there are any.
- It quotes the last 2,000 bytes that a failed test printed, with control characters replaced.
- A run that finishes prints nothing on standard error, unless a start fails, it has trouble saving its times, or it meets a process that it isn't allowed to kill.

### The demo's worker
- `--list` prints a shared name once for each test that has it, and refuses a suite with a module that won't load. A worker still starts on such a suite, but a name that gives it nothing to run then ends it, with the loader's errors.
- A suite of the user's own class, as from `load_tests`, is run around each of its tests.
- A name with a line break is listed as several, and each of them runs the test.
- A process that a test forks never answers. If it comes back from the test, it exits, with 0 if the test passed in it and otherwise with 1.
- It moves the protocol's pipes to descriptors from 100 up, and the programs that its tests run don't inherit them.
