# Notes

## Open questions
- **Does a replay have to fail in the same way?** For now any failure of the victim counts as reproducing it, whether the worker answers `fail`, dies or runs out of time. The report shows the failure that the replay gave.
- **How fresh is a fresh worker?** For now it's a new process, in the same folder and with the same variables. So a test that's spoiled through a file or a database fails alone too, and is called broken or erratic.
- **What if a worker can't be started halfway through?** That's no test's verdict, so for now the run stops with exit code 2 and gives no verdicts at all.

## Rules that must always hold
1. Every test that I list gets exactly one final verdict.
2. No test is blamed unless the reported sequence made the victim fail on a fresh worker, and the victim passed alone.
3. Only tests that really ran before the victim, on its worker, are blamed, and in the order they ran.
4. A test that failed is never reported as passed, and one that passed alone is never called broken.
5. Nothing that a test prints is taken for a verdict.
6. The longest tests are dealt first.
7. A test that hangs or crashes doesn't stop the run, and no process is left running afterward.

## Other rules
