# Program Guide Merger

An HTTP service on Postgres that merges the schedules of several sources into one timeline for each channel. SPEC.md says what it's for, and NOTES.md has its rules.
