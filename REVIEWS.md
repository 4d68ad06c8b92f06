# Reviews

## 2027-01-07, at bdd2eac

I ran the built program on real links and logs, in about 65 situations. The ticket's six cases hold. So did odd queries, wild dates, binary junk in the log, a line cut in half across a restart, truncation, a damaged state, a linked root, folder or log, an absolute target, a removed release, the largest policy numbers, and commands that hang, don't read or can't start. With 59,000 pages of 2 KB it used 137 MB, and gave a verdict within 2 seconds. I didn't try crashes partway through a rollback, which the tests cover.

Below, "?p=menu" stands for /index.php?p=menu. "Usual traffic" is ?p=home 200 × 60 and ?p=menu 200 × 40. Each case starts with v1 trusted and the watcher running, and its steps are about two seconds apart. "Change" is to stop the watcher, edit the policy and start it again. Unless a case says so, the log is never rotated, and no request is in the second of a switch, so README.md's Limits don't apply.

### Bugs, worst first

**1. Turning on README.md's example policy gives wrong verdicts, both ways.** Start with no policy, and change to `{"page_parameters": ["p", "lang"], "ignored_paths": ["/index.php?p=health"]}`. The log has every request, so the verdict should be the one on a site that always had that policy. I ran that too, and it gives the right answer each time.

- **a.** v1: usual traffic. v2: ?p=health 200 × 1, ?p=home 200 × 50, ?p=menu 404 × 80. Change. ?p=home 200 × 450.
  - Right: rolled back, with the menu at "80 of 80" (rule 9). It is, if the change leaves out `ignored_paths`.
  - Got: **approved** on 501 requests, with the menu "not requested". So is a v2 with ?p=health 200 × 1, ?p=home 200 × 70 and ?p=menu 500 × 20.
- **b.** v1: usual traffic, ?p=health 500 × 2. Change. Usual traffic. v2: usual traffic, ?p=booking 500 × 20.
  - Right: rolled back, since a new page crashes on every request.
  - Got: **approved**. The booking page's row has "2 of 50", "20 of 20" and "already failing, not counted", though it had never been requested.
- **c.** v1: usual traffic. v2: ?p=health 500 × 30, ?p=home 200 × 30. Change. Usual traffic.
  - Right: approved. Only the ignored page failed, and README.md says that it has no part in a verdict, even if it was recorded before it was ignored.
  - Got: **rolled back**, for /index.php at "30 of 60".

**2. After a name is taken off the list, its old 404s still decide verdicts.** Start with `page_parameters` at `["p", "dish"]`, and change to `["p"]`. A 404 with `dish` is then left out, and NOTES.md says that the history and the probation are counted again from the log. A site that always had `["p"]` gives the right answer in both cases.

- **a.** v1: ?p=menu&dish=7 200 × 1 and then 404 × 2, and then usual traffic. Change. v2: ?p=home 200 × 100, ?p=menu 500 × 40.
  - Right: rolled back. The menu served all of its 41 counted requests, and now fails all 40 (rule 9).
  - Got: **approved**, with the menu at "2 of 43", "40 of 40" and "already failing, not counted".
- **b.** v1: usual traffic, ?p=menu&dish=7 200 × 5. v2: ?p=menu&dish=7 404 × 10, ?p=menu 200 × 10. Change. Usual traffic.
  - Right: approved, with the menu at "0 of 50".
  - Got: **rolled back**, with the menu at "10 of 60".

**3. If the new link was made before it went live, the trusted release's requests in between can be lost.** That's a deployment by `ln -s v2 next` and, later, `mv -T next current`. NOTES.md says that lines from the trusted release's last time live are its history, even if they're read after the switch.

- **a.** No policy. v1: / 200 × 60, /gallery 200 × 10. Stop the watcher. Make `next`. /gallery 500 × 20. Move `next` into place, and start the watcher. / 200 × 100, /gallery 500 × 10.
  - Right: approved, since the gallery was already failing (rule 2). It is, if the link is made just before it's moved.
  - Got: **rolled back**, with the gallery at "0 of 10" before. The same happens if `tar` unpacks the link, and with the watcher running if those 20 lines reach the log after the switch, as from a buffer.
- **b.** No policy. Make `next`. v1: usual traffic. Move `next` into place. Change `page_parameters` to `["p", "lang"]`. ?p=home 200 × 100, ?p=menu 404 × 80.
  - Right: rolled back, since the log shows that v1 served the menu (rule 9).
  - Got: **approved** on 100 requests, with no row.

**4. If the log is trimmed while the watcher is stopped for a change, what's left of it isn't counted again.** No policy. v1: /old 200 × 5, and then usual traffic. Stop the watcher, take the first five lines off the log, set `page_parameters` to `["p", "lang"]`, and start it. v2: ?p=home 200 × 100, ?p=menu 404 × 80.

- Right: rolled back. README.md says that the current log is read again, and it still has all 40 of the menu's successes.
- Got: **approved** on 100 requests, with no row.

**5. Turning the setting on and off again counts requests twice.** No policy. v1: ?p=home 200 × 3. Rotate the log. ?p=menu 200 × 10. Change `page_parameters` to `["p", "lang"]`, and then back to `[]`. v2: ?p=home 500 × 100.

- Right: "Failed before" is "0 of 13", since v1 had 13 requests.
- Got: "0 of 23". The verdict was right.

### For the owner to decide

README.md or NOTES.md names each of these gaps. I tried them, and each gave a verdict that could hurt, with nothing in the explanation to say that it was unsure.

**A broken release was approved:**
- One request in the second of the switch keeps a whole probation from being split. In bug 1a with no `ignored_paths`, and such a request in place of the health check, the menu's 80 404s were dropped. On a busy site there will nearly always be one.
- After a change of `page_parameters`, a menu that answered 404 to 80 of 80 passed if its successes had been rotated away. It also passed if they were still in the log, but the link had since been missing for two seconds.
- After a rotation and then a change, two failures of another page excused a menu that crashed on 40 of 40. That happened both when a name was added and when one was taken off.
- A menu passed with 80 404s for ?p=menu&utm_source=ig.
- Two 502s that were logged just after a rollback excused the same crash in the next release. So did the failures of the first of two deployments while the watcher was stopped.
- One early visit through a 302 to a 404 excused a new booking page that crashed on 30 of 30.
- A release was approved on 100 redirects alone. Another lost a moved page's redirect, after that page had had one 404.
- A menu's 50 crashes were never read, since the log was rotated while the watcher was stopped.
- A menu's 15 crashes were forgotten among 20,000 busier pages.
- A release that's deployed into the trusted release's own folder isn't judged at all: 200 crashes got no verdict.

**A good release was rolled back:**
- For a page that had crashed among the script's successes, in lines that were rotated away before the change. That's the open question in NOTES.md.
- For three 403s on the menu, as from a firewall, or three 404s for the old release's /js/menu.ab12.js.
- For three 404s on /menu.bak, which had only ever had one 301. Any stranger can arrange that, if redirects to HTTPS are in the log.
- For three 504s left over from the release that it replaced.
- For a failing page that had been forgotten among 20,000 busier ones.

## 2027-01-07, at 443a183

A second review of the same code, so the five bugs above are still open. I left `page_parameters` alone, and ran the built program in about 90 situations that the first review didn't try. These held:
- **A rollback that's interrupted,** by a kill or a full disk, at each of 14 system calls. Each time v1 came back, with one explanation and one notice.
- **Notices,** with commands that crash, signal their group, or leave children behind, and with the watcher's own output closed or full.
- **Links and folders:** targets with newlines or bytes that aren't UTF-8, a root or a site's folder that's replaced, one site inside another, and a log inside the release.
- **Wrong configs, and 300 sites at once,** which were all rolled back and notified within 15 seconds, in 12 MB.

There's no web server here, so I wrote the logs myself. "Usual traffic" is now / 200 × 60 and /menu 200 × 40. Unless a case says otherwise, there's no policy, and it starts with v1 trusted, the usual traffic under it, and the watcher running. Steps are about two seconds apart.

### Bugs, worst first

**1. After a `chown -R` or a `cp -al` backup of the sites, the requests from before it are lost, if the watcher wasn't running.** The link isn't switched by either. A `chown` is likely just before the first start, since README.md says to run it as the user who deploys. Each case gives the right answer without that command.

- **a.** The site has never been watched. v1: usual traffic. `chown -R` the root, and start the watcher. v2: / 200 × 100, /menu 404 × 80.
  - Right: rolled back, since the log shows that v1 served the menu (rule 9).
  - Got: **approved** on 100 requests, with no row.
- **b.** As in a, but v1 also has /gallery 500 × 20, and v2 has the usual traffic and /gallery 500 × 10.
  - Right: approved, since the gallery was already failing (rule 2).
  - Got: **rolled back**, with the gallery at "no requests" before.
- **c.** Stop the watcher. v2: /menu 500 × 40. `chown -R` the root, and start the watcher. / 200 × 500.
  - Right: rolled back. NOTES.md says that the lines dated after the second of such a switch count.
  - Got: **approved**, with the menu "not requested".

**2. Taking a path off `ignored_paths` gives wrong verdicts, both ways.** Its requests are still in the log, but the page is taken for one that nobody has asked for. Neither README.md nor NOTES.md gives that as a limit. "Change" is to stop the watcher, empty the setting and start it again.

- **a.** /gallery is ignored. v1: /gallery 500 × 20. Change. v2: usual traffic, /gallery 500 × 10.
  - Right: approved, since the gallery was already failing (rule 2).
  - Got: **rolled back**, with the gallery at "no requests" before.
- **b.** /menu is ignored. v2: /menu 500 × 40, / 200 × 10. Change. / 200 × 90.
  - Right: rolled back. NOTES.md says that a changed policy applies to an open probation.
  - Got: **approved** on 100 requests, with no row. So is a v2 that's deployed after the change, with / 200 × 100 and /menu 404 × 80.

**3. Slow requests are lost at an ordinary rotation, while the watcher is running.** NOTES.md only allows for lines that were rotated away while it was stopped. In both cases v2 should be rolled back, with the menu at "20 of 20" (rule 9). Both times it was **approved** on 500 requests, with the menu "not requested".

- **a.** v2 has been live for six seconds: / 200 × 10. Rotate the log, by `mv` or by copying and truncating. The new log gets /menu 504 × 20, dated five seconds ago, which is after the switch. Then / 200 × 490. Apache dates a line by when its request began, so its timeouts look like this. Without the rotation, v2 is rolled back.
- **b.** v2 is deployed. Rotate the log by `mv`. The new log gets / 200 × 1. The old one then gets /menu 504 × 20, as from workers that finish their requests after a graceful reload. The new one gets / 200 × 499. If the 504s come before the new log's first line, v2 is rolled back.

**4. Editing lines in the middle of the log gets requests counted twice, or skipped.** NOTES.md says that a rewritten log's lines are skipped up to the second of the newest one that was read. In these cases the log's first lines don't change.

- **a.** v1: / 200 × 40 more, from 1.2.3.4. v2: / 200 × 95, /menu 500 × 2. Mask that visitor, by `sed -i 's/^1\.2\.3\.4 /xxx.xxx.xxx.xxx /'`.
  - Right: no verdict, since there have been 97 requests (rule 1), and only two failures.
  - Got: **rolled back** on "100" requests, with the menu at "4 of 4". With 500 lines to mask, a release that had had 60 requests was **approved** on "105".
- **b.** v1: / 200 × 40 more, from UptimeRobot. Deploy v2, and stop the watcher. /menu 500 × 40, / 200 × 600. `sed -i /UptimeRobot/d`, and start the watcher.
  - Right: rolled back, with the menu at "40 of 40", as it is without the `sed`.
  - Got: **approved**, with the menu at "1 of 1".

**5. While a rollback is waiting for a save, the next deployment's failures are lost.** Make saves fail, as a full disk would. I did it by a limit on file size, and also by a folder in place of the state file. v2: /menu 500 × 100, so its rollback waits. v3: /menu 500 × 40. Let saves work again. / 200 × 500.

- Right: v3 is rolled back (rule 9). The link and the log could be read throughout. It is rolled back if the watcher is dead for that time instead.
- Got: v3 was **approved** on 500 requests, with the menu "not requested".

**6. A log that goes missing while the watcher runs is never reported.** Give the site a command. Remove the log, deploy v2, and write /menu 500 × 200 to another file, as if the server's log had been moved. Wait 70 seconds.

- Right: the problem is logged, and there's a `trouble` after 60 seconds. NOTES.md says that a missing log is retried and logged once, as it is after a restart.
- Got: **nothing** on standard error about the log, and no notice. v2 stays live, at "Requests counted: 0".

### For the owner to decide

Each of these follows from README.md or NOTES.md, or is left open by them. I tried them all.

**A stranger can do harm:**
- **A visitor chooses how a line of a notice begins.** One request of `~!id /menu`, answered 200, gave a row that starts with `~!id`. Some versions of `mail` run such a line as a shell command, and README.md's tell-me pipes the message to `mail`. It needs a server that accepts any method, as Apache with PHP does. I saw the row, but had no `mail` to try.
- A 501 on a working page is a failure, though README.md says that anyone can get one. Three on /menu undid a good release. Two before a deployment excused a menu that then crashed on 40 of 40.
- A scanner's 40 made-up paths undid a good release when they were answered 503, as by a rate limit. The trusted release had given 200 others the same answer.
- One request for a path of 1,900 bytes under /menu/, answered 200, made an explanation of 6 KB. A command that refuses messages over 4 KB, as a phone service may, kept failing on it, and the next release's `rolled-back` waited behind it.

**A broken release was approved:**
- With 80 requests for the menu that all ended in 499, which nginx logs when a visitor gives up, and 30 bookings that all got 405. Both rows said "not requested".
- With a menu that crashed on 40 of 40, after two 503s just before the switch, as from a deployment's maintenance page. Two failures did the same when the log's clock was 20 seconds slow.
- With /contact at 404 for 80 of 80. v1 had served it, but the release in between was approved without a visit to it.
- With /healthy-menu crashing on 40 of 40, under README.md's `"ignored_paths": ["/health"]`.
- With 40 crashes of the menu that came before the mark. That happened when the watcher was suspended during the switch, and when it was stopped while the link was moved away, and the link came back before it started.

**A rollback did harm, or no good:**
- v1 had come to fail every request. v2 mended it, but crashed three times on /booking, which v1 had no requests for. The dead v1 was restored.
- v1 "is live again" after it had become a link to v2, and when it held only an empty folder.
- Switching back by hand to `v1/`, as tab completion writes it, put v1 on probation against itself, and three leftover 504s had it "rolled back".
- A config may give two sites one log. One burst of failures then rolled both back.

**Nobody was told:**
- A log that changed to another format got one line on standard error, and no `trouble`.
- On a site with no history yet, a link to a folder that doesn't exist got 400 404s, and none was counted.
- With the watcher dead and v2 live and crashing, `status` said "v1 is live and trusted." and exited with 0.
- If one site's folder is missing at the start, the watcher exits, and no site is watched.

**Smaller things:**
- /dinnerMenu and /lunchmenu.pdf aren't strict. /Menu is, but /Меню isn't under the word "меню".
- A config that's inside the root is refused with "access is denied", which README.md doesn't mention.
