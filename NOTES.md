# Notes

## Rules that must always hold
1. No release is approved or rolled back on fewer than the required number of requests.
2. A page that was already failing, and that no trusted release has served since, never counts against my release.
3. A release that's clearly worse is never approved. Under the default limits, that includes any release in which a working page has had 15 or more requests and failed them all. Menus and booking pages are never judged more leniently than other pages.
4. Asking for a page before it exists never changes the verdict on the release that adds it.
5. HEAD requests that are answered 405 or 501 never change a verdict or its figures.
6. A rotation never gets a request counted twice.
7. Neither a parameter that isn't listed nor the order of different names ever makes a separate page.
8. A newer deployment cancels the pending verdict, and no rollback undoes a deployment that it didn't judge.
9. The watcher's own rollback never triggers another rollback.
10. A rollback never leaves my site without a live link, or pointing at a release that's gone, an empty folder or a loop of links.
11. Every rollback leaves an explanation, and while a site has a command, no ending's notice is lost, even if the command fails or the watcher is killed partway.
12. A command that hangs or fails never delays or changes a verdict, a rollback or an explanation.
13. Whatever visitors request, every page's row begins with `/`, `?` or an ASCII letter.

Three things outrank some of them:
- The limit on remembered pages outranks rules 2 and 4, and what rule 3 says of 15 failed requests.
- What the log lacks after a change of `page_parameters` outranks rules 2 and 3, as far as README.md's limits go.
- Rule 2 outranks rule 4 for a page that got a 502 before it existed.

## Other rules

### Pages and requests
- A page is a method, a path and the listed pieces of its query. /menu and /menu/ are different pages.
- A 4xx other than 403, 404 and 405 is left out, as is a request line of over 2,048 bytes.
- An empty piece of a query, as in `?` or `?p=menu&`, is a piece that isn't listed. Names are sorted by their bytes. Reordering or repeating the names in `page_parameters` doesn't change the setting.
- At 20,000 pages, a release's table, which includes the failing pages that it took over, is cut to the 10,000 busiest, and paths that were never found go first. A failing page ranks by the requests in its last known figures too. The failing pages that couldn't be split after a change of `page_parameters` are kept beside that table.

### Which release a request counts for
- The watcher marks its place in the log at each switch. A line counts for the new release only if it was logged after the mark and isn't dated before the switch. Unread lines from the second of a switch count for neither release.
- A switch that was made while the watcher was stopped, or while the log couldn't be read, has no mark, so the lines dated after its second count.
- Lines that are logged while there's no link count for neither release. But if the link or its folder is moved away and back, they count as usual if the watcher never sees it gone, or is stopped while the folder is away.
- The 120 seconds for timeouts are counted from the second of the switch back, whether that's a rollback or by hand. Making the trusted release's link again neither starts nor ends them.

### The log
- One rule tells a trim or a rewrite from a rotation. A line is *old* if it's dated over 120 seconds before the newest one read, or has the time, request, status and size of one that was read. If a log starts again with an old line, its old lines are skipped until one is dated after the newest. If that first line is from the newest second, the log has to include the last line that was read, too.
- A log that's moved or replaced is read for 120 seconds after the watcher first finds something in the new one, and then until it's quiet. If it's emptied or overwritten, it's read no further.
- A log is missing while nothing has its name, even if a file that was moved from there still gets lines. Those count, and their verdict doesn't wait. An empty file ends it. It's logged even if something else is wrong too, but then a `trouble` gives the other reason.

### Probations and rollbacks
- A probation has no time limit. On a quiet site it stays open until the requests come.
- Deploying the release that's on probation again cancels its verdict and starts a new probation. Switching to the trusted release starts none.
- A rollback that can't be saved or made is retried every second, as is a missing log or link, and the problem is logged once.
- The earlier folder is looked at just before the swap, and isn't empty if it has a hidden file. If the watcher may not list it, it's restored, even if it's in fact empty. If the listing fails for any other reason, the rollback is retried.
- A bad release that has to stay starts with no history if its verdict was saved by a version that didn't keep its answers.
- A deployment that lands in the instant of a rollback is swapped out and straight back in. If the watcher dies between the two, it goes back at the next start. On a disk that can't swap two names, such as NFS, that deployment is lost.

### Explanations
- An explanation lists at most 30 pages, worst first. Explanations are never removed.
- A failing page's "Failed before" has the trusted release's figures, or the last ones known if that release had no requests for it. If it's only failing because the page that it was split from was, it has that page's figures.
- "Failed before" says "not found" for a new page that the trusted release answered with 403 or 404, with or without redirects. A new page that only answers 403 or 404 has no row. If it has a row, "Failed now" includes its 403s and 404s, though they don't count.

### Starting, and changing the config
- Only one watcher can have a site. A damaged state file stops the watcher from starting, until it's removed. The numbers of its explanations then go on from the highest in the folder.
- The config is read once, at the start. A changed policy applies to a probation that's still open, but not to a verdict that has been reached.
- After a change of `page_parameters`, if all the requests of the trusted release and an open probation can be read again, the verdict and its figures are those of a site that always had the new policy. That holds whether names are added or taken off, and if the same edit adds to `ignored_paths`. The seconds from when a link that went missing was last seen until it was back aren't read again.
- The log lacks a request if the old policy counted it and it isn't there. If it lacks some of a page's requests, that page keeps its counts. When pages are added up, the failing ones are taken as the latest. Pages that were never found aren't added, nor are a probation's requests for one that was already failing.
- A failing page only excuses its parts if the log lacks some of its failures. One that's failing from an earlier release is treated that way, unless it's joined to one that the trusted release has served. A page that wasn't failing as a whole excuses none, even if it had crashes, since that would let an outage through.
- The refused HEAD requests that an earlier version counted stay counted, until a change of `page_parameters` finds all of their page's requests in the log. They're taken to be those dated up to the newest line that it read.

### Notices
- A site with no command gets no notices. An ending from before it had one isn't sent, even if its explanation is only written afterward. A probation that's still open then gets its notices.
- Waiting notices are dropped when the watcher starts with no command for their site, or the state file is removed. If the command has only changed, they go to the new one.
- A notice's message is fixed when it begins to wait, so a warning is still sent if the release has since come to look better. A message of one line has no newline at its end.
- A warning is looked for when a verdict is, about once a second. A reminder is sent even while the link or the log is missing. Neither is made once the release has been found clearly worse.
- A notice that's dropped while its command is running doesn't end that command. If it's a `trouble` and the command succeeds, `recovered` follows.
- The delays between tries belong to one notice, so the next is tried at once, and they begin again at each start. A failure is logged again for another notice, or for another reason.
- The 60 seconds of trouble go on if the reason changes, and the message is the reason at their end. A restart forgets a `trouble` that was delivered, so a site that's mended meanwhile gets no `recovered`, and one that isn't gets another `trouble`.
- Notices are sent even while nothing can be saved.
- "Notices waiting" includes one whose command is running. It includes a `trouble` or a `recovered` only if that could be saved, and only while the watcher runs.
- The command has the watcher's working folder and variables, and its program is looked up in PATH. What it leaves running when it exits is left alone, since a mail command may deliver in the background.
- `test-notify` tries all the sites at once, and doesn't look at their links.
