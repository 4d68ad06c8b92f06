# Reviews

## 2027-01-07, at bdd2eac

I ran the built program on real links and logs, in about 65 situations. The ticket's six cases hold. So did odd queries, wild dates, binary junk in the log, a line cut in half across a restart, truncation, a damaged state, a linked root, folder or log, an absolute target, a removed release, the largest policy numbers, and commands that hang, don't read or can't start. With 59,000 pages of 2 KB it used 137 MB, and gave a verdict within 2 seconds. I didn't try crashes partway through a rollback, which the tests cover.

Below, "?p=menu" stands for /index.php?p=menu. "Usual traffic" is ?p=home 200 × 60 and ?p=menu 200 × 40. Each case starts with v1 trusted and the watcher running, and its steps are about two seconds apart. "Change" is to stop the watcher, edit the policy and start it again. Unless a case says so, the log is never rotated, and no request is in the second of a switch, so README.md's Limits don't apply.

### Bugs, worst first

**1. Turning on README.md's example policy gives wrong verdicts, both ways.** Start with no policy, and change to `{"page_parameters": ["p", "lang"], "ignored_paths": ["/index.php?p=health"]}`. The log has every request, so the verdict should be the one on a site that always had that policy. I ran that too, and it gives the right answer each time.

- **a.** v1: usual traffic. v2: ?p=health 200 × 1, ?p=home 200 × 50, ?p=menu 404 × 80. Change. ?p=home 200 × 450.
  - Right: rolled back, with the menu at "80 of 80" (rule 9). It is, if the change leaves out `ignored_paths`.
  - Got: **approved** on 501 requests, with the menu "not requested". So is a v2 with ?p=health 200 × 1, ?p=home 200 × 70 and ?p=menu 500 × 20.
- **b.** v1: usual traffic, ?p=health 500 × 2. Change. Usual traffic. v2: usual traffic, ?p=booking 500 × 20.
  - Right: rolled back, since a new page crashes on every request.
  - Got: **approved**. The booking page's row has "2 of 50", "20 of 20" and "already failing, not counted", though it had never been requested.
- **c.** v1: usual traffic. v2: ?p=health 500 × 30, ?p=home 200 × 30. Change. Usual traffic.
  - Right: approved. Only the ignored page failed, and README.md says that it has no part in a verdict, even if it was recorded before it was ignored.
  - Got: **rolled back**, for /index.php at "30 of 60".

**2. After a name is taken off the list, its old 404s still decide verdicts.** Start with `page_parameters` at `["p", "dish"]`, and change to `["p"]`. A 404 with `dish` is then left out, and NOTES.md says that the history and the probation are counted again from the log. A site that always had `["p"]` gives the right answer in both cases.

- **a.** v1: ?p=menu&dish=7 200 × 1 and then 404 × 2, and then usual traffic. Change. v2: ?p=home 200 × 100, ?p=menu 500 × 40.
  - Right: rolled back. The menu served all of its 41 counted requests, and now fails all 40 (rule 9).
  - Got: **approved**, with the menu at "2 of 43", "40 of 40" and "already failing, not counted".
- **b.** v1: usual traffic, ?p=menu&dish=7 200 × 5. v2: ?p=menu&dish=7 404 × 10, ?p=menu 200 × 10. Change. Usual traffic.
  - Right: approved, with the menu at "0 of 50".
  - Got: **rolled back**, with the menu at "10 of 60".

**3. If the new link was made before it went live, the trusted release's requests in between can be lost.** That's a deployment by `ln -s v2 next` and, later, `mv -T next current`. NOTES.md says that lines from the trusted release's last time live are its history, even if they're read after the switch.

- **a.** No policy. v1: / 200 × 60, /gallery 200 × 10. Stop the watcher. Make `next`. /gallery 500 × 20. Move `next` into place, and start the watcher. / 200 × 100, /gallery 500 × 10.
  - Right: approved, since the gallery was already failing (rule 2). It is, if the link is made just before it's moved.
  - Got: **rolled back**, with the gallery at "0 of 10" before. The same happens if `tar` unpacks the link, and with the watcher running if those 20 lines reach the log after the switch, as from a buffer.
- **b.** No policy. Make `next`. v1: usual traffic. Move `next` into place. Change `page_parameters` to `["p", "lang"]`. ?p=home 200 × 100, ?p=menu 404 × 80.
  - Right: rolled back, since the log shows that v1 served the menu (rule 9).
  - Got: **approved** on 100 requests, with no row.

**4. If the log is trimmed while the watcher is stopped for a change, what's left of it isn't counted again.** No policy. v1: /old 200 × 5, and then usual traffic. Stop the watcher, take the first five lines off the log, set `page_parameters` to `["p", "lang"]`, and start it. v2: ?p=home 200 × 100, ?p=menu 404 × 80.

- Right: rolled back. README.md says that the current log is read again, and it still has all 40 of the menu's successes.
- Got: **approved** on 100 requests, with no row.

**5. Turning the setting on and off again counts requests twice.** No policy. v1: ?p=home 200 × 3. Rotate the log. ?p=menu 200 × 10. Change `page_parameters` to `["p", "lang"]`, and then back to `[]`. v2: ?p=home 500 × 100.

- Right: "Failed before" is "0 of 13", since v1 had 13 requests.
- Got: "0 of 23". The verdict was right.

### For the owner to decide

README.md or NOTES.md names each of these gaps. I tried them, and each gave a verdict that could hurt, with nothing in the explanation to say that it was unsure.

**A broken release was approved:**
- One request in the second of the switch keeps a whole probation from being split. In bug 1a with no `ignored_paths`, and such a request in place of the health check, the menu's 80 404s were dropped. On a busy site there will nearly always be one.
- After a change of `page_parameters`, a menu that answered 404 to 80 of 80 passed if its successes had been rotated away. It also passed if they were still in the log, but the link had since been missing for two seconds.
- After a rotation and then a change, two failures of another page excused a menu that crashed on 40 of 40. That happened both when a name was added and when one was taken off.
- A menu passed with 80 404s for ?p=menu&utm_source=ig.
- Two 502s that were logged just after a rollback excused the same crash in the next release. So did the failures of the first of two deployments while the watcher was stopped.
- One early visit through a 302 to a 404 excused a new booking page that crashed on 30 of 30.
- A release was approved on 100 redirects alone. Another lost a moved page's redirect, after that page had had one 404.
- A menu's 50 crashes were never read, since the log was rotated while the watcher was stopped.
- A menu's 15 crashes were forgotten among 20,000 busier pages.
- A release that's deployed into the trusted release's own folder isn't judged at all: 200 crashes got no verdict.

**A good release was rolled back:**
- For a page that had crashed among the script's successes, in lines that were rotated away before the change. That's the open question in NOTES.md.
- For three 403s on the menu, as from a firewall, or three 404s for the old release's /js/menu.ab12.js.
- For three 404s on /menu.bak, which had only ever had one 301. Any stranger can arrange that, if redirects to HTTPS are in the log.
- For three 504s left over from the release that it replaced.
- For a failing page that had been forgotten among 20,000 busier ones.
