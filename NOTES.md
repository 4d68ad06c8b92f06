# Notes

## Open questions
None.

## Rules that must always hold
1. No release is approved or rolled back on fewer than the required number of requests.
2. A page that was already failing, and that no trusted release has served since, never counts against my release.
3. A release that's clearly worse is never approved, and menus and booking pages are never judged more leniently than other pages.
4. A newer deployment cancels the pending verdict, and no rollback undoes a deployment that it didn't judge.
5. The watcher's own rollback never triggers another rollback.
6. A rollback never leaves my site without a live link, or pointing at a release that's gone, an empty folder or a loop of links.
7. Every rollback leaves an explanation, even if the watcher is killed partway.
8. Asking for a page before it exists never changes the verdict on the release that adds it.
9. Under the default limits, a release is never approved once a working page has had 15 or more requests and failed them all.
10. While a site has a command, no ending's notice is lost, even if the command fails or the watcher is killed partway.
11. A command that hangs or fails never delays or changes a verdict, a rollback or an explanation.
12. A site that has never had `page_parameters` gets the same verdicts and explanations as if there were no such setting. Fixes apply to it as to any other.
13. Neither a parameter that isn't listed nor the order of different names ever makes a separate page.
14. Whatever visitors request, every page's row begins with `/`, `?` or an ASCII letter.
15. A rotation never gets a request counted twice.
16. HEAD requests that are answered 405 or 501 never change a verdict or its figures.

The limit on remembered pages outranks rules 2, 8 and 9. What the log lacks after a change of `page_parameters` outranks rules 2, 3 and 9, as far as README.md's limits go. Rule 2 outranks rule 8 for a page that got a 502 before it existed.

## Other rules
- A page is a method, a path and the listed pieces of its query. HEAD counts as GET, unless it's answered 405 or 501, when it's left out. /menu and /menu/ are different pages.
- A 403 or 404 with a query is left out unless all of its pieces are listed. An empty piece, as in `?` or `?p=menu&`, isn't listed. A 405 or 501 for any method but HEAD is a 404 in every rule. Other 4xx statuses, including 499, are left out, as are request lines of over 2,048 bytes.
- The last piece of a name is chosen among the listed ones, so `?p=menu&p=` is `?p=menu`. Names are sorted by their bytes. Reordering or repeating the names in the setting doesn't change it.
- When `page_parameters` has changed, the trusted release's history and an open probation are counted again from the log, so that rules 2 and 9 hold of the new pages. That leaves out the second of a switch, and the seconds from when a link that went missing was last seen until it was back. If the log has all their requests, the figures are those of a site that always had the new policy, including any paths that the same edit ignores. A page that's failing from an earlier release is treated as if the log lacked its failures, unless it's joined to one that the trusted release has served.
- The refused HEAD requests that an earlier version counted stay counted, until a change of `page_parameters` finds all of their page's requests in the log. They're taken to be those dated up to the newest line that it read.
- The log lacks a request if the old policy counted it and it isn't there. If it lacks some of a page's requests, that page keeps its counts, and those that now differ only in an unlisted name are added up. The failing ones are taken as the latest. Pages that were never found aren't added, nor are a probation's requests for one that was already failing.
- If the log lacks some of a failing page's failures, each page that's split from it is already failing unless the trusted release has a history for it. That outranks "its own history", for rule 2. It ends at the first change of trusted release at which any of them is working. Such a page's "Failed before" has the figures of the one that it was split from. A page that wasn't failing as a whole excuses none of its parts, even if it had crashes, since that would let an outage through.
- A line counts for a new release only if it was logged after the mark and isn't dated before the switch. Lines from the trusted release's last time live are its history, even if they're read after the switch. Unread lines from the second of a switch, and those logged while there was no link, count for neither release.
- The 120 seconds for timeouts are counted from the second of the switch back. Making the trusted release's link again neither starts nor ends them.
- One rule tells a trim or a rewrite from a rotation. A line is *old* if it's dated over 120 seconds before the newest one read, or has the time, request, status and size of one that was read. If a log starts again with an old line, its old lines are skipped until one is dated after the newest. If that first line is from the newest second, the log has to include the last line that was read, too.
- A moved log is read for 120 seconds after the watcher first finds something in the new one, and then until it's quiet. So is a log that was replaced. A moved log that's then emptied or overwritten is read no further.
- If the link or its folder is moved away and back, and the watcher doesn't see it gone, the lines in between count as usual. So do they if it's stopped while the folder is away.
- The watcher makes its folder of records again as soon as that's removed, so stop it before you remove a site.
- A switch that was made while the watcher was stopped, or while the log couldn't be read, has no mark, so the lines dated after its second count.
- Deploying the release that's on probation again cancels its verdict and starts a new probation. Switching to the trusted release starts none, even if its files have changed. Releases are told apart by the link's text.
- A probation has no time limit. On a quiet site it stays open until the requests come.
- If the earlier release is gone, the bad release stays live and becomes the trusted one, and the explanation says so. What it answered on probation is its history. If its verdict was saved by a version that didn't keep those answers, it starts with none.
- A rollback waits until its verdict has been saved. It's retried every second, as is a missing log or link, and the problem is logged once.
- A log is missing while nothing has its name, even if a file that was moved from there still gets lines. Those count, and their verdict doesn't wait. An empty file ends it. It's logged even if something else is wrong too, but then a `trouble` gives the other reason.
- The earlier folder is looked at just before the swap. If the watcher may not list it, it's restored, even if it's in fact empty. If the listing fails for any other reason, the rollback is retried.
- A deployment that lands in the instant of a rollback is swapped out and straight back in. If the watcher dies between the two, it goes back at the next start. On a disk that can't swap two names, such as NFS, that deployment is lost.
- At 20,000 pages, a release's table, which includes the failing pages that it took over, is cut to the 10,000 busiest, and paths that were never found go first. A failing page ranks by the requests in its last known figures too. A page that's forgotten is treated as new. The failing pages that couldn't be split after a change of `page_parameters` are kept beside that table.
- A failing page's "Failed before" has the trusted release's figures, or the last ones known if that release had no requests for it.
- "Failed before" says "not found" for a new page that the trusted release answered with 403 or 404, with or without redirects. A new page that only answers 403 or 404 has no row. If it has a row, "Failed now" includes its 403s and 404s, though they don't count.
- An explanation lists at most 30 pages, worst first. Explanations are never removed.
- Only one watcher can have a site. A damaged state file stops the watcher from starting, until it's removed. The numbers of its explanations then go on from the highest in the folder.
- The config is read once, at the start. A changed policy applies to a probation that's still open, but not to a verdict that has been reached.
- An ending from before the site had a command isn't sent, even if its explanation is only written afterward. A probation that's still open then gets its notices.
- Waiting notices are dropped when the watcher starts with no command for their site. If the command has only changed, they go to the new one. Removing the state file removes them too.
- A notice's message is fixed when it begins to wait. A warning that's waiting is still sent if the release has since come to look better.
- A message of one line has no newline at its end.
- A warning is looked for when a verdict is, about once a second. A reminder is sent even while the link or the log is missing. Neither is made once the release has been found clearly worse.
- A notice that's dropped while its command is running doesn't end that command. If it's a `trouble` and the command succeeds, `recovered` follows.
- The delays between tries belong to one notice, so the next is tried at once, and they begin again at each start. A failure is logged again for another notice, or for another reason.
- A restart forgets a `trouble` that was delivered. A site that's mended meanwhile gets no `recovered`, and one that isn't gets another `trouble` after 60 seconds.
- The 60 seconds of trouble go on if the reason changes, and the message is the reason at their end.
- Notices are sent even while nothing can be saved, so they may be repeated if the watcher stops before it can save again.
- "Notices waiting" includes one whose command is running. It includes a `trouble` or a `recovered` only if that could be saved, and only while the watcher runs.
- The command has the watcher's working folder and variables, and its program is looked up in PATH. What it leaves running when it exits is left alone, since a mail command may deliver in the background.
- `test-notify` tries all the sites at once, and doesn't look at their links.
