# Notes

## Open questions
- **May a victim be blamed on others after it has failed alone?** The ticket says to search the whole history if the confirmation of known culprits fails. It can fail in two ways. If they stop reproducing the failure, the whole history is searched. If the victim fails alone, it's called erratic at once, since no search could then give a blame that keeps rule 2.

## Rules that must always hold
1. Every test that I list gets exactly one final verdict.
2. No test is blamed unless the reported sequence made the victim fail in the same way on a fresh worker, and the victim passed every retry alone. Each victim's blame is reproduced and confirmed for that victim.
3. Only tests that really ran before the victim, on its worker, are blamed, and in the order they ran.
4. A test is reported as passed exactly when it passed as it was dealt, whatever it does in a retry or as a predecessor in a replay. One that passed alone is never called broken.
5. Nothing that a test prints is taken for a verdict.
6. The longest tests are dealt first.
7. A test that hangs or crashes doesn't stop the run, and no process is left running afterward.
8. While a test is retried or a history is replayed, no other worker is running.
9. Once any worker has got ready, a failed start never costs me the report, and every listed test is in it exactly once.
10. A worker that fails to start is never counted as a test's failure, or as evidence for any verdict but `unjudged`.

## Other rules
- Names are trimmed, blank lines are skipped, and a name that's listed twice is one test. A list that's empty, isn't UTF-8 or has a control character in a name is refused.
- Tests with no saved time are dealt first, and ties go in the order of the list. A test's saved time is that of its latest dealt run, even if it failed.
- A times file that can't be understood is refused before any test runs, and is left alone. One that can't be saved only gets a warning.
- A worker is kept after a test fails, and replaced if it dies or runs out of time. Retries begin once the dealing is over.
- A worker takes its first test only when it's ready, so one that's slow to start may get none. The dealing still waits for it to get ready or fail.
- Failures are alike if they end in the same way: the answer `fail`, the same exit code, the same signal, or running out of time. What's printed isn't compared.
- A fresh worker is a new process, in the same folder and with the same variables.
- Failed tests are judged one at a time, in the order of the list.
- Once a victim has passed its retries alone, the tests of its history that are already blamed for another are replayed first, in the order they ran. If that reproduces its failure, that sequence is shortened and confirmed. If it doesn't, or stops doing so as it's confirmed, the whole history is searched.
- One culprit followed by 400 victims takes at most 10,000 runs of a test, at the default `--repeats`.
- Before suspects are blamed, the victim has to fail after them and then pass alone, `--repeats` more times in a row. If no suspects are confirmed, it's erratic.
- In a replay, a predecessor may fail. If it ends the worker, that replay has reproduced nothing.
- If several sequences would each spoil a test, just one is reported.
- A worker's standard input is empty. After its last test it has 2 seconds to exit. Then, or when a test runs out of time, it gets SIGTERM, and SIGKILL 2 seconds later. All that it started is killed with it. The exception to rule 7 is a test that sends SIGKILL to its worker's parent, which is the process that tracks them.
- The time limit keeps running while the runner is suspended, as by Ctrl-Z, so a test that prints a lot meanwhile can run out of time.
- A run that finishes prints nothing on standard error, unless a start fails, it has trouble saving its times, or it meets a process that it isn't allowed to kill.
- The report is printed at the end. It has the passed, broken, erratic, spoiled and unjudged tests, in that order, and each group is in the order of the list. The totals only count the unjudged if there are any. It quotes the last 2,000 bytes that a failed test printed, with control characters replaced.
