# Probation

A Linux watcher for sites that are deployed by pointing a symbolic link at a new release folder. It notices each switch, marks its place in the site's access log, and compares the requests that follow with the earlier release's, page by page. Then it approves the release, or restores the earlier link. Either way it leaves an explanation, and can send it to you.

## Running it

`stet build` writes the program to tmp/main. Install that as `probation`, and list your sites in a file:

```json
{"sites": [
  {"link": "bistro/current", "log": "/var/log/nginx/bistro.access.log"},
  {"link": "cafe/current", "log": "/var/log/nginx/cafe.access.log",
   "policy": {"required_requests": 40, "strict_words": ["carte", "reserv"], "ignored_paths": ["/health"]}}
]}
```

    probation watch --root /srv/www --config sites.json     # runs until SIGTERM, SIGINT or SIGHUP
    probation status --root /srv/www --config sites.json    # up to 10 seconds behind

Links are named from the root, and the watcher itself changes nothing outside it. Run it as the user who deploys, who has to be able to read the logs. Each site needs a log of its own, in the Common or Combined format of nginx and Apache, with the right time in it. If a server only redirects to HTTPS, it's best kept out of that log (see Limits).

Explanations go in a folder beside the link, such as bistro/current.probation/, and their first lines go to standard error. It exits with 2 for a wrong option or config, and with 1 if it can't start on a site.

## Notices

To be told when a site needs you, give the config a command. A site may have its own instead, or `[]` for none:

```json
{"notify": ["/usr/local/bin/tell-me", "me@example.com"],
 "sites": [
  {"link": "bistro/current", "log": "/var/log/nginx/bistro.access.log"},
  {"link": "cafe/current", "log": "/var/log/nginx/cafe.access.log", "notify": []}
]}
```

It's run as written, without a shell, once for each notice. The message is its standard input, `PROBATION_SITE` is the site's link, and `PROBATION_KIND` is the kind. Its output is discarded. So tell-me could be:

```sh
#!/bin/sh
exec mail -s "$PROBATION_SITE: $PROBATION_KIND" "$1"
```

**The command has your rights:** it can do all that the user who runs the watcher can, inside the root or not. So keep it and the config where nobody else can change them. A message can quote paths that visitors made up, so never run it as code. Some versions of `mail` run a line that begins with `~`, so a method that doesn't begin with an ASCII letter has `?` before it in its row, as in `?~!id /menu`.

Try it, and then restart the watcher:

    probation test-notify --root /srv/www --config sites.json

That sends "Test notice." as kind `test` for each site, prints how each went, and exits with 1 if any failed. It changes no state, and works whether or not the watcher is running.

| Kind | When | Message |
|-|-|-|
| `approved`, `rolled-back`, `not-rolled-back`, `canceled`, `overtaken` | A probation has ended, and its explanation is written | The explanation |
| `warning` | The release would be rolled back, but has had too few requests. It isn't a verdict | "Warning: v2 looks clearly worse than v1, …", and the evidence |
| `reminder` | A probation is still open `remind_after_minutes` after its switch | "Still waiting: v2 is on probation, …", and the evidence |
| `trouble` | The watcher has kept trying for 60 seconds on end, as with a missing link, or a log that's missing or unreadable | The reason |
| `recovered` | It's working again after a `trouble` was delivered | "Working again." |

- Exit code 0 means delivered. A command that's still running after 30 seconds is killed with its children, and has failed. Stopping the watcher kills it too.
- After a failure, the reason is logged once, and the notice is tried again in 10 seconds, doubling up to 10 minutes, and at each start.
- A site's notices go one at a time, in order, and never wait for another site's. `status` says how many are waiting.
- Waiting notices outlast a stop or a kill, except `trouble` and `recovered`. One is only repeated if the watcher stopped before it could record the delivery.
- A probation gets at most one warning and one reminder, which are dropped if they're undelivered when it ends. So is an undelivered `trouble` that clears.
- A site with no command gets no notices, and any that were waiting are dropped. Endings from before it had one aren't sent.

## A demo

In an empty folder:

```sh
mkdir -p www/bistro/v1 www/bistro/v2
touch www/bistro/v1/index.html www/bistro/v2/index.html
ln -s v1 www/bistro/current
echo '{"sites": [{"link": "bistro/current", "log": "access.log"}]}' > sites.json
visit() {  # PATH STATUS TIMES
  for _ in $(seq "$3"); do
    echo "::1 - - [$(LC_ALL=C date '+%d/%b/%Y:%T %z')] \"GET $1 HTTP/1.1\" $2 512"
  done >> access.log
}
visit /menu 200 30; visit /gallery 500 5

probation watch --root www --config sites.json &
sleep 1; ln -sfn v2 www/bistro/current; sleep 1
visit /menu 404 4; visit /gallery 500 9; visit / 200 96
sleep 3; kill $!
cat www/bistro/current.probation/*.txt
```

```text
Rolled back: v2 was clearly worse than v1, which is live again.

On probation from 2027-01-07 23:41:05 UTC to 2027-01-07 23:41:07 UTC.
Requests counted: 100 (100 required).

Page      Limit     Failed before  Failed now  Finding
/menu     strict    0 of 30        4 of 4      CLEARLY WORSE
/gallery  ordinary  5 of 5         9 of 9      already failing, not counted

Strict limit: at least 3 new failures, in at least 10% of a page's requests.
Ordinary limit: at least 5 new failures, in at least 25% of a page's requests.
```

## Pages that differ by query

If a site serves everything from one script, as in /index.php?p=menu, list the query parameters that are part of a page:

```json
{"link": "bistro/current", "log": "/var/log/nginx/bistro.access.log",
 "policy": {"page_parameters": ["p", "lang"], "ignored_paths": ["/index.php?p=health"]}}
```

- A query is split at each `&`, and each piece into a name and a value at its first `=`. They're compared exactly as logged. A piece is *listed* if its name is in the setting and its value isn't empty.
- A page keeps the last listed piece of each name, sorted by name. So /index.php?p=menu&utm_source=ig&lang=fr is the page /index.php?lang=fr&p=menu, with its own history, limit and row.
- `strict_words` and `ignored_paths` apply to the page as it's shown. The example above doesn't ignore /index.php?lang=fr&p=health.
- A 403 or 404 with a query is left out, unless all of its pieces are listed.

To change the setting, edit it and restart the watcher. It reads the current log again, so that the trusted release's history and any open probation are counted by the new pages. If the log has all their requests, and none is in the second of a switch, the verdict and its figures are those of a site that always had the new policy. That holds whether names are added or taken off, and if the same edit adds to `ignored_paths`. It can't split what's no longer there (see Limits), so **make the change while the log has a good amount of the trusted release's traffic,** and not just after a rotation.

## How a release is judged

- It's compared with the *trusted* release: the last one that was approved or had to stay, or the one that was live when the site was first watched. If C replaces B while B is on probation, C is compared with A, and a rollback restores A.
- A 2xx or 3xx is a success, and a 5xx is a failure. A 403 or 404 is a failure only on a page that the trusted release served. A 405 is treated as a 404. Anyone can get a 501 or 505 by making up a request, so a 501 is treated as a 404 too, and a 505 is left out.
- The exception is a HEAD request that's answered 405 or 501, since some servers refuse HEAD for a page that works. It's left out of every history and figure, and isn't one of the required requests. Any other answer to HEAD counts as if the request were a GET.
- A 504 is left out of the trusted release's history if it's dated less than 120 seconds after the link went back to that release, by a rollback or by hand, since it may have begun under the other. A release on probation has no such grace.
- A page that's *already failing* stays so, through any number of releases and restarts, until a release that is or becomes the trusted one answers it with a success. From then on that release's own requests decide. A 301 or 308 doesn't mend it if that release has answered it with 403 or 404 too. Nothing else is carried past a newly trusted release. A page can also be already failing because a change of `page_parameters` split it from one that was (see Limits).
- When a bad release has to stay, a page that was working before it, and that it answered only with 403 or 404 on probation, is already failing, whether or not there were 301s or 308s too. After an approval such a page is new, since it may have been removed on purpose.
- Otherwise a page is *new* if the trusted release had no requests for it, or has answered it with 403 or 404 and otherwise only with 301 or 308. Its 5xx answers are all new failures, and its 403s and 404s are left out.
- Any other page is already failing if at least half of its last 50 requests failed, or its last two did. The failures of a page that's already failing are left out.
- A working page's *new failures* are those beyond its allowance. That's twice its earlier share of failures, but never more than two thirds of its requests. Both are rounded up.
- There's no verdict until the required number of successes and failures have been counted.
- A release is rolled back if a page's new failures reach its limit, or the whole site's reach the ordinary limit.
- Otherwise it's approved. But while a strict page that used to work hasn't been requested, or a page has reached its limit's percentage and not yet its number, approval waits for up to five times the required requests.
- A bad release has to stay, and is "NOT rolled back", if the earlier one is *gone*: its folder is missing or has nothing in it, or its path leads through the live link or round a loop. A hidden file counts as something, and a folder that can't be listed isn't taken for empty.

| Policy | Default | Meaning |
|-|-|-|
| `required_requests` | `100` | The fewest requests for a verdict |
| `strict` | `{"failures": 3, "percent": 10}` | The limit for menus and booking pages. Both numbers have to be reached |
| `ordinary` | `{"failures": 5, "percent": 25}` | The limit for other pages. It can't be below `strict` |
| `strict_words` | `["menu", "book", "reserv"]` | A page is strict if a word in its path begins with one of these |
| `ignored_paths` | `[]` | Paths that begin with one of these are left out |
| `page_parameters` | `[]` | The names of the query parameters that are part of a page. A name can't be empty, or have `&` or `=` in it |
| `remind_after_minutes` | `600` | How long a probation is open before its reminder, counting time while the watcher was stopped. At least 1 |

When you remove a page on purpose, answer it with 410 or a redirect, or its 404s will count against the release.

## Limits

The subjects that an ordinary site meets come first.

### Running the watcher
- Nothing tells you if the watcher stops or can't start. Even `status` just shows what was last saved.
- A log in another format gets one line on standard error, and no `trouble` notice.
- If it can't start on one site, as when that site's folder is missing, it watches none.
- The config can't be inside the root. It's refused with "access is denied".
- Nothing stops two sites from sharing a log, and one site's failures can then roll back both.

### Deploying and rolling back
- Releases are told apart by the link's text. So `v1/` isn't the release `v1`, and files that are changed in the trusted release's own folder aren't judged.
- Two 503s from a maintenance page just before a switch make a page already failing, which excuses a release that breaks it. A log whose clock is slow can do the same.
- 404s for an old release's renamed scripts and styles can undo a release, unless they're in `ignored_paths`.
- A release on probation is blamed for the timeouts of the one before it.
- After a rollback, the bad release's late failures can excuse a page until it's next served. Only 504s are left out, for a fixed 120 seconds, and only if the watcher saw the link leave the trusted release.
- A rollback doesn't check that the earlier release works. It's restored even if it was failing every request, holds only an empty folder, or has become a link to the bad release.
- While a rollback waits for a save, as on a full disk, the next deployment's failures are lost.

### Judging pages
- A page that only gets 499s, which nginx logs when a visitor gives up, is "not requested", and the release can be approved.
- A page that nobody requested under the trusted release can go missing unnoticed. On a site with no history yet, so can the whole release.
- A firewall's refusals on a working page can undo a release, and so can a rate limit's 503s for a scanner's made-up paths.
- If a server answers HEAD with 403 or 404 on a working page, a link checker can undo a good release, or excuse one that breaks the page.
- A page that got a 502 before it existed, as when the whole site was down, may stay already failing. A release that adds a crashing one is then approved.
- /dinnerMenu and /lunchmenu.pdf aren't strict, since "menu" doesn't begin a word there. Case is only ignored for ASCII letters.

### While the watcher isn't running
- Requests are lost if the log is rotated, or lines are removed from the middle of it.
- They can also be lost by a `chown -R`, a `cp -al`, or a link that's made long before it's moved into place, since the link's times have to say when it went live.
- If the watcher is suspended during a switch, or stopped while a missing link comes back, the requests until it resumes are lost.
- Of two deployments it only sees the last, so a page that the first one broke is already failing in the second.

### Redirects to HTTPS in the log
- On probation every redirect is a success. It counts toward the required requests, and waters down its page's failures.
- A 301 or 308 that nobody follows, or whose 404 is left out for its query, makes a page that doesn't exist look working. Its 404s then count against the next release.
- An early visit through a 302, 303 or 307 to a 404 makes the page already failing, so a release that adds a crashing one is approved.
- A page that really has moved is new once it has had one 403 or 404, so a release that loses its redirect isn't blamed.

### Rotating and rewriting the log
- A rotation can lose lines that are dated over 120 seconds before the newest one read, or that reach the moved file over 120 seconds late. One that copies and truncates also loses any that the watcher hadn't yet read.
- If a new log begins with a request that's just like one in the old log, from the same second, such requests can be lost, though no more of each than were read.
- If a rewrite changes the time, request, status or size of a line from the last 120 seconds, that line is counted again. If it's the first line, so is the whole log. So is a log that's left with lines from the newest second alone, and without its last one.
- If the log was rotated, trimmed or rewritten while the watcher was stopped, or is empty when it starts, any line up to the second of the newest one read may be skipped.

### The command for notices
- A visitor's long path can make a message many kilobytes long. If the command keeps refusing it, the site's later notices wait behind it.
- If the command's program is on a mount that has hung, starting it blocks the watcher, as reading a log there would.

### Queries
- A release that answers 404 to every /index.php?p=menu is approved unless `p` is in `page_parameters`. Even then, 404s for /index.php?p=menu&utm_source=ig don't count.
- Each value of a listed parameter makes a page, so don't list a search term or a session. A strict page that had just one visit makes approval wait for another.

### Changing the policy
- A path that's taken off `ignored_paths` has no history, so it's judged as a new page.
- An ignored path is a prefix, so `/health` also ignores /healthy-menu.

A change of `page_parameters` can't split the requests that the current log lacks, or those from the second of a switch, or from about a second either side of a time that the link was missing. A verdict can then be wrong either way:
- A page with none of its requests there is new. Its 404s are left out, and if it was crashing unnoticed, its crashes count against the next release.
- If the old page was failing as a whole, all such pages are already failing instead, even one that a release adds. That ends when a release is approved or has to stay, if one of them is working by then.
- A page that's failing from an earlier release can't be split, even if the log is whole.
- The old page keeps its history, so if it's strict, one approval may wait for it, and a second change can count some of that history twice. If the probation's own requests for it can't all be split, they're judged together, apart from the later ones.
- Pages that become one are added up, so one that was failing can excuse the others until the trusted release next serves them.

### Very large sites
- At most 20,000 pages are remembered, and a forgotten page is new. With over 10,000 pages that exist, a quiet page that was failing can be forgotten and count against a release, and requests for missing pages can change a verdict. Failures on probation can be forgotten too, so a release that broke a page may be approved.

### After an upgrade of the watcher
- Refused HEAD requests that an earlier version counted can still decide a verdict, as 404s would. The 301s that an earlier version recorded can act as 302s do.
- Earlier versions kept less about when each release was live. Of what they saw, a change of `page_parameters` only reads the trusted release's last time live again, or its last two if it was live at the upgrade. If they saw the link go missing and come back, either the lines in between are counted, or none from before then.

## What's proved and what's tested

The claims are beside the code, and in the files src/*_rules.stet. They hold for any requests and any policy. They start from requests that have been read from the log, and take it as given which pages are strict or ignored.

The rules about verdicts are proved of the counts that the watcher holds, so a verdict can still be wrong if those counts are. There are two gaps in what's proved about the counts:
- **A change of `page_parameters`.** Nothing proves that the counts are right afterward, or that only the right pages are excused. That's only tested, and where the log lacks requests, a broken menu can be approved (see Limits).
- **A full table,** which forgets pages, along with their failures (see Limits).

**Proved about verdicts:**
- No verdict is reached on fewer requests than required. A probation starts at zero, and each request that's recorded adds at most one.
- Once those are in, the verdict is a rollback exactly if a page's new failures reach its limit, or the whole site's reach the ordinary one. That includes the allowance for a flaky page. Otherwise it's an approval, which waits just as described above.
- Under the default limits, a release is never approved while a working page has had 15 or more requests and failed them all, however flaky it was before.
- Failures that reach the ordinary limit always reach the strict one.
- The failures of a page that was already failing are never blamed on a release. An ignored path has no part in a verdict, even if it was recorded before it was ignored.
- A release is never found clearly worse if each of its failing pages failed at least as often before, as a share of its recent requests. Those pages must have been served before, and not be new.
- A release that crashes on every request to a healthy site is always found clearly worse, given enough requests for a verdict and for the ordinary limit. Healthy means that no page had a recent failure, or is already failing.

**Proved about what's remembered:**
- A request that isn't ignored is counted once, for its own page. If it's dated from the switch on, it's the live release's alone, unless that's already condemned. An earlier one is the trusted release's if it's from that release's last time live, and is otherwise left out. The one exception is a 504 within 120 seconds of a return to the trusted release, which is left out. Working out when each release was live, and the time of a return, is only tested. It can go wrong if a link is made some time before it's moved into place, and the watcher is stopped in between (see Limits).
- A page is new, or already failing, in just the cases above. It stays failing when a request for it fails, and when a release that hasn't served it is approved or has to stay. After a success under the trusted release, other than a 301 or 308, only that release's requests decide.
- When a release is approved or has to stay, its own answers become the history, along with the failing pages that it hasn't served and nothing else. If it has to stay, the working pages that it only answered with 403 or 404 are failing too.
- The one exception to those three is that a full table forgets pages. It never holds more than 20,000. A page that exists is only forgotten if 10,000 others exist and are at least as busy, and a cut never keeps a quieter page, or one that was never found, in its place.
- Requests for pages that don't exist yet, answered with 403 or 404, don't change the next release's verdict, whatever other requests, deployments and verdicts come between. That's while there are fewer than 20,000 pages, counting both releases' together.
- Nor does a scan of any length under the trusted release, if at most 10,000 of its pages exist and the next release sees fewer than 20,000. On a larger site it can (see Limits).
- A verdict doesn't depend on what the trusted release answered for a page that's new, including its 301s and 308s. That early visits through a redirect change no verdict across several releases is only tested.

**Proved about page parameters:**
- With no names in the setting, a page is its bare path, and no query counts as listed.
- Changing the setting doesn't change which release is live or trusted, a bad verdict that has been reached, or a report. It leaves at most 20,000 pages in the history, and in an open probation.
- When a failing page can't be split (see Limits), the excuse for its parts makes a new page already failing, and never alters a page that isn't new. Which pages can't be split, and which are given the excuse, is only tested.

**Proved about rollbacks and explanations:**
- Once a switch is noticed, the pending verdict is gone, and the trusted release is the same as before. A release is only judged after a check found that its link is still live.
- The trusted release is never on probation, and a rollback is only ever asked to replace a condemned link with that release. So a rollback can't trigger another.
- A bad verdict is saved, and then its rollback is tried, unless a file operation fails first. The release only stays as the trusted one if that try found the earlier one gone.
- The link is only switched back after checks found that the earlier release isn't gone and that the condemned link is still live.
- Every probation that ends leaves exactly one report, with the next number, how it ended and its evidence.
- A page whose path begins with `/` is shown beginning with `/`, `?` or an ASCII letter. That every page has such a path, and begins its row, is only tested.
- A report is saved in the state before its explanation is written, and is only forgotten once that file has been written and synced.

**Proved about notices:**
- The test for a warning is met exactly if the release has had too few requests, and its failures would otherwise have it rolled back. Once a warning or a reminder has been posted, another can't be under that probation's number.
- An ending is only handed to the site's outbox after its explanation has been written, with the same text, and its report is only forgotten after that. If the site has a command, the outbox adds the notice unless it has already dealt with that report's number or a later one. That the numbers never make it skip one is only tested.
- An ending's notice only leaves the outbox after a run of the command for it was found to have succeeded, or if the watcher starts with no command for the site. Every save of the state includes the outbox.

**Only tested:**
- Running the command, telling whether it succeeded, killing it, and trying again. So is that it holds up no verdict and no other site.
- The order, timing and wording of notices, dropping those that are out of date, and everything about `trouble` and `recovered`.
- That notices outlast a crash. An approval and its delivery are interrupted before every file operation, by a kill and by a power cut, and generated runs mix releases, outages, restarts and commands that fail.
- Reading the log, reading each line once through rotations, slow requests, rewrites and restarts, what each status means, and telling which pages are strict or ignored.
- That HEAD requests answered 405 or 501 change no verdict or figure. A site that gets them is compared with one that doesn't, on generated traffic, before and after a change of `page_parameters`.
- Which pieces of a query a page keeps, so that neither an unlisted name nor the order of names makes a separate page. That's compared with a plain model.
- The counts after one change of `page_parameters`, on generated logs. If the log is whole, the figures are compared with a site that always had the new policy, through deployments, returns, stops and a missing link, with names added or taken off and a page newly ignored. However much of the log is gone, an open probation's successes and crashes aren't counted twice, though the trusted release's can be.
- That the watcher notices switches and a missing link or log, passes on each request, asks for verdicts and tries again after a failure.
- The checks on the link and the folder, and the swap itself. So it's only tested that a rollback never leads to an empty folder or a loop, on generated tangles of links. A rollback is interrupted before each of its file operations by a deployment, which has to stay live.
- What happens after a crash. A rollback, an approval, a cancellation and a release that has to stay are each interrupted before every file operation, by a kill and by a power cut. Each has to end in one explanation.
- The wording and the figures of an explanation, and that no two share a file, even after the state is removed.
- Reading a saved state back, including one that an earlier version saved. Histories of many releases and restarts are compared with a plain model, as are verdicts.
- The built program, on real links, commands and signals and on a log of two million lines, by the scripts in test/.

Overflow and indexes are checked at run time, and the proofs are about the calls that pass those checks.
