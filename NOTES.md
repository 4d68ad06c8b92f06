# Notes

## Open questions
- **Which release is "the previous" one after two quick deployments?** If C replaces B while B is on probation, C is compared with A, the last trusted release, and a rollback restores A. Nobody has vouched for B, and a page that B broke would otherwise be excused in C. The cost is that rolling C back also takes B's changes offline.
- **How badly must a page have failed to be "already failing"?** Here, at least half of its last 50 requests failed, or its last two did. A page that failed less often can still count, but only for what goes beyond twice its earlier share of failures.
- **Is a 404 a failure?** Here it is, as is a 403, but only on a page that the earlier release served. Otherwise any scanner could undo a release.

## Rules that must always hold
1. No release is approved or rolled back on fewer than the required number of requests.
2. A page that was already failing never counts against my release.
3. A release that's clearly worse is never approved, and menus and booking pages are never judged more leniently than other pages.
4. A newer deployment cancels the pending verdict, and no rollback undoes a deployment that it didn't judge.
5. The watcher's own rollback never triggers another rollback.
6. A rollback never leaves my site without a live link, or pointing at a release that's gone.
7. Every rollback leaves an explanation, even if the watcher is killed partway.
