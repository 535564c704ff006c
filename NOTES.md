# Notes

## Open questions
- **How alike do two failures have to be?** For now a replay reproduces a failure if it ends in the same way: the answer `fail`, the same exit code, the same signal, or running out of time. What's printed isn't compared, since it may hold times or addresses, so one failed assertion can stand in for another. A victim that dies by a different signal each time is called erratic.
- **How fresh is a fresh worker?** For now it's a new process, in the same folder and with the same variables. So a test that's spoiled through a file or a database fails alone too, and is called broken or erratic.
- **May victims share a search?** For now each gets its own, one after another, and that reruns its history about three times. So one culprit with 400 victims costs some 250,000 runs of a test. Trying the culprits that are already known first would save most of those, but would skip the replay of the history.

## Rules that must always hold
1. Every test that I list gets exactly one final verdict.
2. No test is blamed unless the reported sequence made the victim fail in the same way on a fresh worker, and the victim passed alone.
3. Only tests that really ran before the victim, on its worker, are blamed, and in the order they ran.
4. A test is reported as passed exactly when it passed as it was dealt, whatever it does in a retry or as a predecessor in a replay. One that passed alone is never called broken.
5. Nothing that a test prints is taken for a verdict.
6. The longest tests are dealt first.
7. A test that hangs or crashes doesn't stop the run, and no process is left running afterward.
8. While a test is retried or a history is replayed, no other worker is running.
9. Once any worker has got ready, a failed start never costs me the report, and every listed test is in it exactly once.
10. A worker that fails to start is never counted as a test's failure, or as evidence for any verdict but `unjudged`.

## Other rules
- Names are trimmed, blank lines are skipped, and a name that's listed twice is one test. A list that's empty, isn't UTF-8 or has a control character in a name is refused.
- Tests with no saved time are dealt first, and ties go in the order of the list. A test's saved time is that of its latest dealt run, even if it failed.
- A times file that can't be understood is refused before any test runs, and is left alone. One that can't be saved only gets a warning.
- A worker is kept after a test fails, and replaced if it dies or runs out of time. Retries begin once the dealing is over.
- A worker takes its first test only when it's ready, so one that's slow to start may get none. The dealing still waits for it to get ready or fail.
- Before suspects are blamed, the victim has to fail after them and then pass alone, `--repeats` more times in a row. Otherwise it's erratic.
- In a replay, a predecessor may fail. If it ends the worker, that replay has reproduced nothing.
- If several sequences would each spoil a test, just one is reported.
- A worker's standard input is empty. After its last test it has 2 seconds to exit. Then, or when a test runs out of time, it gets SIGTERM, and SIGKILL 2 seconds later. All that it started is killed with it. The exception to rule 7 is a test that sends SIGKILL to its worker's parent, which is the process that tracks them.
- The time limit keeps running while the runner is suspended, as by Ctrl-Z, so a test that prints a lot meanwhile can run out of time.
- A run that finishes prints nothing on standard error, unless a start fails, it has trouble saving its times, or it meets a process that it isn't allowed to kill.
- The report is printed at the end. It has the passed, broken, erratic, spoiled and unjudged tests, in that order, and each group is in the order of the list. The totals only count the unjudged if there are any. It quotes the last 2,000 bytes that a failed test printed, with control characters replaced.
