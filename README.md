# Probation

Probation rolls back a bad release of a website while you sleep. It's a Linux program for sites that are deployed by pointing a symbolic link at a new release folder.

It notices each switch of the link, follows the site's access log, and compares the new release's failures with the earlier one's, page by page. Menus and booking pages have stricter limits. Then it approves the release, or restores the earlier link. Either way it leaves an explanation, and can send it to you.

[Try it](#try-it) and then [watch your own sites](#watch-your-own-sites). The rest is for looking things up: the [reference](#reference), the [limits](#limits), and [what's proved and what's tested](#whats-proved-and-whats-tested).

## Try it

Run `stet build`, and copy tmp/main to a folder on your PATH as `probation`. Then run this in an empty folder. It makes a site whose gallery is already broken, and deploys a release, v2, that loses the menu.

```sh
mkdir -p www/bistro/v1 www/bistro/v2
touch www/bistro/v1/index.html www/bistro/v2/index.html
ln -s v1 www/bistro/current
echo '{"sites": [{"link": "bistro/current", "log": "access.log"}]}' > sites.json
visit() {  # PATH STATUS TIMES
  for _ in $(seq "$3"); do
    echo "::1 - - [$(LC_ALL=C date '+%d/%b/%Y:%T %z')] \"GET $1 HTTP/1.1\" $2 512"
  done >> access.log
}
visit /menu 200 30; visit /gallery 500 5

probation watch --root www --config sites.json &
sleep 1; ln -sfn v2 www/bistro/current; sleep 1
visit /menu 404 4; visit /gallery 500 9; visit / 200 96
sleep 3; kill $!
cat www/bistro/current.probation/*.txt
```

The watcher points the link back at v1. The last command prints its explanation, which blames v2 for the menu and not for the gallery:

```text
Rolled back: v2 was clearly worse than v1, which is live again.

On probation from 2027-01-07 23:41:05 UTC to 2027-01-07 23:41:07 UTC.
Requests counted: 100 (100 required).

Page      Limit     Failed before  Failed now  Finding
/menu     strict    0 of 30        4 of 4      CLEARLY WORSE
/gallery  ordinary  5 of 5         9 of 9      already failing, not counted

Strict limit: at least 3 new failures, in at least 10% of a page's requests.
Ordinary limit: at least 5 new failures, in at least 25% of a page's requests.
```

## Watch your own sites

Each site needs an access log of its own, in the Common or Combined format of nginx and Apache, with the right time in it. If a server only redirects to HTTPS, it's best kept out of that log.

Choose a *root* folder that holds your sites, such as /srv/www. The watcher itself changes nothing outside it. List the sites in a config file outside the root, naming each link from the root:

```json
{"sites": [
  {"link": "bistro/current", "log": "/var/log/nginx/bistro.access.log"},
  {"link": "cafe/current", "log": "/var/log/nginx/cafe.access.log",
   "policy": {"required_requests": 40, "strict_words": ["carte", "reserv"], "ignored_paths": ["/health"]}}
]}
```

Run the watcher as the user who deploys, who has to be able to read the logs:

    probation watch --root /srv/www --config sites.json

It runs until it gets SIGTERM, SIGINT or SIGHUP. It exits with 2 for a wrong option or config, and with 1 if it can't start on a site.

Now deploy as you always have. Explanations go in a folder beside the link, such as bistro/current.probation/, and their first lines go to standard error. To have them sent to you, set up [notices](#notices). This shows how each site stands, up to 10 seconds behind:

    probation status --root /srv/www --config sites.json

When you remove a page on purpose, answer it with 410 or a redirect, or its 404s will count against the release. Stop the watcher before you remove a site, or it will make its folder again.

## Reference

### How a release is judged

A release is compared with the *trusted* one: the last that was approved or had to stay, or the one that was live when the site was first watched. If v3 replaces v2 while v2 is on probation, v3 is compared with v1, and a rollback restores v1.

**Requests**
- A 2xx or 3xx is a success, and a 5xx is a failure. A 403 or 404 is a failure only on a page that the trusted release served.
- Anyone can get a 405, 501 or 505 by making up a request, so the first two are treated as a 404, and a 505 is left out.
- HEAD counts as GET, but is left out if it's answered 405 or 501, since some servers refuse HEAD for a page that works.
- For 120 seconds after the link goes back to the trusted release, 504s are left out of its history, since they may have begun under the other.

**Pages**
- A page is *new* if the trusted release had no requests for it, or has answered it with 403 or 404 and otherwise only with 301 or 308. Its 5xx answers are all *new failures*, and its 403s and 404s are left out.
- Any other page is *already failing* if at least half of its last 50 requests failed, or its last two did. Its failures are left out. A page can also be already failing because a change of `page_parameters` split it from one that was.
- A failing page stays so, and isn't new, through any number of releases, until one that is or becomes trusted answers it with a success. From then on that release's own requests decide. A 301 or 308 doesn't mend it if that release has answered it with 403 or 404 too.
- The other pages are *working*. A working page's new failures are those beyond its allowance. That's twice its earlier share of failures, but never more than two thirds of its requests. Both are rounded up.

**The verdict**
- There's no verdict until the required number of successes and failures have been counted.
- A release is rolled back if a page's new failures reach its limit, or the whole site's reach the ordinary limit.
- Otherwise it's approved. But while a strict page that used to work hasn't been requested, or a page has reached its limit's percentage and not yet its number, approval waits for up to five times the required requests.
- A bad release has to stay, and is "NOT rolled back", if the earlier one is *gone*: its folder is missing or empty, or its path leads through the live link or round a loop. The working pages that it only answered with 403 or 404, or redirected to that with 301 or 308, are then already failing. After an approval such pages are new, since they may have been removed on purpose.

### A site's policy

| Policy | Default | Meaning |
|-|-|-|
| `required_requests` | `100` | The fewest requests for a verdict |
| `strict` | `{"failures": 3, "percent": 10}` | The limit for menus and booking pages. Both numbers have to be reached |
| `ordinary` | `{"failures": 5, "percent": 25}` | The limit for other pages. It can't be below `strict` |
| `strict_words` | `["menu", "book", "reserv"]` | A page is strict if a word in its path begins with one of these |
| `ignored_paths` | `[]` | Paths that begin with one of these are left out |
| `page_parameters` | `[]` | The names of the query parameters that are part of a page. A name can't be empty, or have `&` or `=` in it |
| `remind_after_minutes` | `600` | How long a probation is open before its reminder, counting time while the watcher was stopped. At least 1 |

### Notices

To be told when a site needs you, give the config a command. A site may have its own instead, or `[]` for none:

```json
{"notify": ["/usr/local/bin/tell-me", "me@example.com"],
 "sites": [
  {"link": "bistro/current", "log": "/var/log/nginx/bistro.access.log"},
  {"link": "cafe/current", "log": "/var/log/nginx/cafe.access.log", "notify": []}
]}
```

It's run as written, without a shell, once for each notice. The message is its standard input, `PROBATION_SITE` is the site's link, and `PROBATION_KIND` is the kind. Its output is discarded. So tell-me could be:

```sh
#!/bin/sh
exec mail -s "$PROBATION_SITE: $PROBATION_KIND" "$1"
```

**The command has your rights:** it can do all that the user who runs the watcher can, inside the root or not. So keep it and the config where nobody else can change them. A message can quote paths that visitors made up, so never run it as code. Some versions of `mail` run a line that begins with `~`, so a method that doesn't begin with an ASCII letter has `?` before it in its row, as in `?~!id /menu`.

Try it, and then restart the watcher:

    probation test-notify --root /srv/www --config sites.json

That sends "Test notice." as kind `test` for each site, prints how each went, and exits with 1 if any failed. It changes no state, and works whether or not the watcher is running.

| Kind | When | Message |
|-|-|-|
| `approved`, `rolled-back`, `not-rolled-back`, `canceled`, `overtaken` | A probation has ended, and its explanation is written | The explanation |
| `warning` | The release would be rolled back, but has had too few requests. It isn't a verdict | "Warning: v2 looks clearly worse than v1, …", and the evidence |
| `reminder` | A probation is still open `remind_after_minutes` after its switch | "Still waiting: v2 is on probation, …", and the evidence |
| `trouble` | The watcher has kept trying for 60 seconds on end, as with a missing link, or a log that's missing or unreadable | The reason |
| `recovered` | It's working again after a `trouble` was delivered | "Working again." |

- Exit code 0 means delivered. A command that's still running after 30 seconds is killed with its children, and has failed. Stopping the watcher kills it too.
- After a failure, the reason is logged once, and the notice is tried again in 10 seconds, doubling up to 10 minutes, and at each start.
- A site's notices go one at a time, in order, and never wait for another site's. `status` says how many are waiting.
- Waiting notices outlast a stop or a kill, except `trouble` and `recovered`. One is only repeated if the watcher stopped before it could record the delivery.
- A probation gets at most one warning and one reminder, which are dropped if they're undelivered when it ends. So is an undelivered `trouble` that clears.

### Pages that differ by query

If a site serves everything from one script, as in /index.php?p=menu, list the query parameters that are part of a page:

```json
{"link": "bistro/current", "log": "/var/log/nginx/bistro.access.log",
 "policy": {"page_parameters": ["p", "lang"], "ignored_paths": ["/index.php?p=health"]}}
```

- A query is split at each `&`, and each piece into a name and a value at its first `=`. They're compared exactly as logged. A piece is *listed* if its name is in the setting and its value isn't empty.
- A page keeps the last listed piece of each name, sorted by name. So /index.php?p=menu&utm_source=ig&lang=fr is the page /index.php?lang=fr&p=menu, with its own history, limit and row.
- `strict_words` and `ignored_paths` apply to the page as it's shown. The example above doesn't ignore /index.php?lang=fr&p=health.
- A 403 or 404 with a query is left out, unless all of its pieces are listed.

To change the setting, edit it and restart the watcher. It reads the current log again, and counts the trusted release's history and any open probation by the new pages. It can't split what's no longer there, so **make the change while the log has a good amount of the trusted release's traffic,** and not just after a rotation.

## Limits

### Running the watcher
- Nothing tells you if the watcher stops or can't start. Even `status` just shows what was last saved.
- A log in another format gets one line on standard error, and no `trouble` notice.
- If it can't start on one site, as when that site's folder is missing, it watches none.
- The config can't be inside the root. It's refused with "access is denied".
- Nothing stops two sites from sharing a log, and one site's failures can then roll back both.

### Deploying and rolling back
- Releases are told apart by the link's text. So `v1/` isn't the release `v1`, and files that are changed in the trusted release's own folder aren't judged.
- Two 503s from a maintenance page just before a switch make a page already failing, which excuses a release that breaks it. A log whose clock is slow can do the same.
- 404s for an old release's renamed scripts and styles can undo a release, unless they're in `ignored_paths`.
- A release on probation is blamed for the timeouts of the one before it.
- After a rollback, the bad release's late failures can excuse a page until it's next served. Only 504s are left out, for a fixed 120 seconds, and only if the watcher saw the link leave the trusted release.
- A rollback doesn't check that the earlier release works. It's restored even if it was failing every request, holds only an empty folder, or has become a link to the bad release.
- While a rollback waits for a save, as on a full disk, the next deployment's failures are lost.

### Judging pages
- A page that only gets 499s, which nginx logs when a visitor gives up, is "not requested", and the release can be approved.
- A page that nobody requested under the trusted release can go missing unnoticed. On a site with no history yet, so can the whole release.
- A firewall's refusals on a working page can undo a release, and so can a rate limit's 503s for a scanner's made-up paths.
- If a server answers HEAD with 403 or 404 on a working page, a link checker can undo a good release, or excuse one that breaks the page.
- A page that got a 502 before it existed, as when the whole site was down, may stay already failing. A release that adds a crashing one is then approved.
- An ignored path is a prefix, so `/health` also ignores /healthy-menu.
- /dinnerMenu and /lunchmenu.pdf aren't strict, since "menu" doesn't begin a word there. Case is only ignored for ASCII letters.

### While the watcher isn't running
- Unread requests are lost if they're rotated away, and can be if lines are removed from the middle of the log.
- They can also be lost by a `chown -R`, a `cp -al`, or a link that's made long before it's moved into place, since the link's times have to say when it went live.
- If the watcher is suspended during a switch, or stopped while a missing link comes back, the requests until it resumes are lost.
- Of two deployments it only sees the last, so a page that the first one broke is already failing in the second.

### Redirects to HTTPS in the log
- On probation every redirect is a success. It counts toward the required requests, and waters down its page's failures.
- A 301 or 308 that nobody follows, or whose 404 is left out for its query, makes a page that doesn't exist look working. Its 404s then count against the next release.
- An early visit through a 302, 303 or 307 to a 404 makes the page already failing, so a release that adds a crashing one is approved.
- A page that really has moved is new once it has had one 403 or 404, so a release that loses its redirect isn't blamed.

### Rotating and rewriting the log
- A rotation can lose lines that are dated over 120 seconds before the newest one read, or that reach the moved file over 120 seconds late. One that copies and truncates also loses any that the watcher hadn't yet read.
- If a new log begins with a request that's just like one in the old log, from the same second, such requests can be lost, though no more of each than were read.
- If a rewrite changes the time, request, status or size of a line from the last 120 seconds, that line is counted again. If it's the first line, so is the whole log. So is a log that's left with lines from the newest second alone, and without its last one.
- If the log was rotated, trimmed or rewritten while the watcher was stopped, or is empty when it starts, any line up to the second of the newest one read may be skipped.

### The command for notices
- A visitor's long path can make a message many kilobytes long. If the command keeps refusing it, the site's later notices wait behind it.
- If the command's program is on a mount that has hung, starting it blocks the watcher, as reading a log there would.

### Queries
- A release that answers 404 to every /index.php?p=menu is approved unless `p` is in `page_parameters`. Even then, 404s for /index.php?p=menu&utm_source=ig don't count.
- Each value of a listed parameter makes a page, so don't list a search term or a session. A strict page that had just one visit makes approval wait for another.

### Changing the policy
- A path that's taken off `ignored_paths` has no history, so it's judged as a new page.

A change of `page_parameters` can't split the requests that the current log lacks, or those from the second of a switch, or from about a second either side of a time that the link was missing. A verdict can then be wrong either way:
- A page with none of its requests there is new. Its 404s are left out, and if it was crashing unnoticed, its crashes count against the next release.
- If the old page was failing as a whole, all such pages are already failing instead, even one that a release adds. That ends when a release is approved or has to stay, if one of them is working by then.
- A page that's failing from an earlier release can't be split, even if the log is whole.
- The old page keeps its history, so if it's strict, one approval may wait for it, and a second change can count some of that history twice. If the probation's own requests for it can't all be split, they're judged together, apart from the later ones.
- Pages that become one are added up, so one that was failing can excuse the others until the trusted release next serves them.

### Very large sites
- At most 20,000 pages are remembered, and a forgotten page is new. With over 10,000 pages that exist, a quiet page that was failing can be forgotten and count against a release, and requests for missing pages can change a verdict. Failures on probation can be forgotten too, so a release that broke a page may be approved.

### After an upgrade of the watcher
- Refused HEAD requests that an earlier version counted can still decide a verdict, as 404s would. The 301s that an earlier version recorded can act as 302s do.
- Earlier versions kept less about when each release was live. Of what they saw, a change of `page_parameters` only reads the trusted release's last time live again, or its last two if it was live at the upgrade. If they saw the link go missing and come back, either the lines in between are counted, or none from before then.

## What's proved and what's tested

The proofs hold for any requests and any policy. They start from requests that have been read from the log, and take it as given which pages are strict or ignored. The rules about verdicts are proved of the counts that the watcher holds, so a verdict can still be wrong where the limits above make those counts wrong. Overflow and indexes are checked at run time, and the proofs are about the calls that pass those checks.

### Proved

**Verdicts**
- No verdict is reached on fewer requests than required. A probation starts at zero, and each request that's recorded adds at most one.
- Once those are in, the verdict is a rollback exactly if a page's new failures reach its limit, or the whole site's reach the ordinary one. That includes the allowance for a flaky page. Otherwise it's an approval, which waits just as described above.
- Under the default limits, a release is never approved while a working page has had 15 or more requests and failed them all, however flaky it was before.
- Failures that reach the ordinary limit always reach the strict one.
- The failures of a page that was already failing are never blamed on a release. An ignored path has no part in a verdict, even if it was recorded before it was ignored.
- A release is never found clearly worse if each of its failing pages failed at least as often before, as a share of its recent requests. Those pages must have been served before, and not be new.
- A release that crashes on every request to a healthy site is always found clearly worse, given enough requests for a verdict and for the ordinary limit. Healthy means that no page had a recent failure, or is already failing.

**What's remembered**
- A request that isn't ignored is counted once, for its own page. From the switch on it's the live release's alone, unless that has already been found clearly worse. An earlier one is the trusted release's if it's from that release's last time live. Any other is left out, as is a 504 within 120 seconds of a return to the trusted release.
- A page is new, or already failing, in just the cases above. Neither another failure nor a release that never serves it mends it.
- When a release becomes trusted, its own answers become the history, along with the failing pages that it hasn't served and nothing else. If it had to stay, the working pages that it lost are failing too.
- The one exception to those three is that pages are forgotten, so that there are never more than 20,000. A page that exists is only forgotten if 10,000 others exist and are at least as busy.
- The 403s and 404s for pages that don't exist yet don't change the next release's verdict, while the two releases have fewer than 20,000 pages between them. Nor does a scan of any length under the trusted release, if at most 10,000 of its pages exist and the next release sees fewer than 20,000.

**Rollbacks and explanations**
- Once a switch is noticed, the pending verdict is gone, and the trusted release is the same as before. A release is only judged after a check found that it's still live.
- The trusted release is never on probation, and a rollback only ever asks for that release. So a rollback can't trigger another.
- A bad verdict is saved, and then its rollback is tried, unless a file operation fails first. The release only becomes trusted if that try found the earlier one gone.
- The link is only switched back after checks found that the earlier release isn't gone and that the bad one is still live. The checks themselves are only tested.
- Every probation that ends is recorded exactly once, with how it ended and its evidence. That record is saved before its explanation is written, and kept until that file has been synced.
- A page whose path begins with `/` is shown beginning with `/`, `?` or an ASCII letter. That every page has such a path, and begins its row, is only tested.

**Notices**
- A release qualifies for a warning exactly if it has had too few requests, and would otherwise be rolled back. No two warnings, or two reminders, are queued under one probation's number.
- An ending's notice is only queued after its explanation has been written, and has the same text. That none is mistaken for one that's already been queued is only tested.
- It only leaves the queue once its command was found to have succeeded, or if the watcher starts with no command for the site. Every save includes the queue.

**Page parameters**
- With no names in the setting, a page is its bare path.
- Changing the setting doesn't change which release is live or trusted, or a verdict that has been reached.
- The excuse for the parts of a failing page that can't be split only ever alters new pages. Which pages get it is only tested.

### Only tested

- **The log.** Tests cover reading each line once through rotations, slow requests, rewrites and restarts, what each status means, and which pages are strict or ignored. They check that refused HEAD requests change no verdict or figure, and that early visits through a redirect change no verdict across several releases.
- **Watching.** Tests check that the watcher notices switches and a missing link or log, works out when each release was live, passes on each request, asks for verdicts and tries again after a failure.
- **The swap.** A rollback is tried on generated tangles of links, and must never lead to an empty folder or a loop. A deployment interrupts it before each of its file operations, and has to stay live.
- **Crashes.** A kill and a power cut interrupt a rollback, an approval, a cancellation and a release that has to stay, before every file operation. Each has to end in one explanation, and an approval's notice has to be delivered.
- **Explanations and saved states.** Tests check an explanation's wording and figures, that no two share a file, and that a state reads back, even from an earlier version. Verdicts, and histories of many releases and restarts, are compared with plain models.
- **Notices.** Tests cover running, killing and retrying the command, and that it holds up no verdict and no other site. They cover the order, timing and wording of notices, dropping those that are out of date, and everything about `trouble` and `recovered`.
- **Page parameters.** The pieces of a query that a page keeps are compared with a plain model. Nothing proves that the counts are right after a change of the setting. On generated logs that are whole, one change is compared with a site that always had the new policy. However much of the log is gone, an open probation's successes and crashes mustn't be counted twice.
- **The built program.** It's run on real links, commands and signals, and on a log of two million lines.

### Where the checks are

The claims are beside the code and in src/*_rules.stet, and `stet prove --thorough` proves them. Each module's tests are beside it, src/end_to_end/ runs the whole program on a simulated machine, and the scripts in test/ run the built one. `stet test --thorough --scripts` runs them all.
