# Reviews

Since these were written, the bug and cases 2, 3, 10 and 13 have been fixed. The owner has decided that the other cases stay as they are.

## 2027-01-06, of 43363e9 (after `--min-air`)

**No bug found.** Some cases that could hurt a farmer are listed below, for the owner to decide.

### What I tried
All of it was with the built program, against fake services on real sockets.
- **Input:** air at and just below `--min-air`, odd values for the options, and about 40 odd plans, also through a link and a pipe, with the printed ones read back. Bins had odd names, huge numbers, deep nesting and repeated fields, and the service's clock was set from the year 0 to 9999.
- **Failing calls:** redirects, `Retry-After`, an answer that trickles, 299 hanging switches beside a good one, and 3,000 bins removed at once. In eight one-minute runs with changing weather and 30% of calls lost, late or refused, no starts were too close and no run was too short.
- **The process:** kills and restarts, a pause, repeated signals, `nohup`, a closed terminal and closed descriptors. With the log blocked, 5,000 failed TLS handshakes didn't hold up a stop.

### For the owner to decide
Unless a case says otherwise, the options were `--max-humidity 70 --min-cooling 5 --min-air -2 --start-delay 1s --timeout 500ms --poll 300ms --min-run 2s`. The air was at 2 °C and 55%, with north at 20 °C and south at 18. The worst is first. All but 4, 7 and 9 follow from what README.md or NOTES.md already says.

1. **Frost is blown in for a whole minimum run.** With `--min-run 20s`, the air fell to -30 °C just after north started, and north ran on for 20 s. By default that's 30 minutes. The ticket says "as soon as", but SPEC.md gives the minimum run, and this is NOTES.md's open question. A kill and restart in a frost also gives every running fan a new minimum run, even one that has had its own. Should frost come first?
2. **"All fans are off", and an exit with 0, while a fan runs.** I saw it in two ways. Should either be named at the shutdown, with an exit of 1?
   - The service answered 204 to shed's stops, but every report still showed its fan running, as with a stuck relay. The worker had seen that about 30 times, and still took the last 204 on trust.
   - With both fans running, the service began to list no bins and to answer 404, as it might while it starts up. Both bins were logged as gone and last known to be running, but a shutdown 5 s into that named neither.
3. **One stuck fan can keep every other from starting.** With that same shed as `off` in the plan, and `--start-delay 2s --poll 1s`, north was queued and never started in 30 s. Each poll finds shed running anew. It takes a `--poll` that's shorter than the start delay, so the defaults are safe. The log doesn't say why north waits. Should a fan that no report has shown off count as a new start?
4. **An older reading overrides a newer one.** The weather service gave -10 °C with an age of 1 s, and 3 s later 2 °C with an age of 800 s, as a lagging second server might. Both fans started, though the latest measurement was too cold and still fresh. An older grain reading likewise ended a bin's being cooled, and its fan started. Should the reading that was measured last win?
5. **A weather outage hides a frost.** With `--start-delay 4s`, the service began to answer 500 while north was queued. North started on the last reading. By default that can be up to 15 minutes old, and the minimum run then follows.
6. **Two motors can start together.** Two workers on one service started fans 0.02 s apart. With `--start-delay 2s`, a kill and a restart that cut `--timeout` from 3s to 200ms put a late start 0.2 s from the next.
7. **A plan that's cut short can start a manual fan.** `bin,mode`, `north,auto` and then `dryer,` with no line ending is a valid plan, and dryer was started. `--check-plan` does show such a row as `auto`.
8. **A misspelled manual row doesn't protect its fan.** The plan had `dryer,manual` and the service had `Dryer`, running. It was stopped after a minimum run. The log warns of both names, but `--check-plan` can't.
9. **An age with an exponent counts as broken.** `"age_seconds": 4e1` is refused, though `40.0` is accepted. No fan starts on it, and for the weather the log says why.

## 2027-01-06, of 641a7d4 (a second look at the same code)

**One bug found.**

### Bug: a bin service that takes one call at a time is swamped with stops, and fans run on in the rain
- **Input.** Ten bins at 20 °C, with air at 2 °C and 55%. The options are `--max-humidity 70 --min-cooling 5 --start-delay 1s --min-run 10s`, so `--timeout` and `--poll` are the defaults. The bin service takes its calls in turn (Python's plain `HTTPServer`, with `request_queue_size = 128`), and the weather has its own port. A switch takes 1 s to reach its relay, and then gets 409 if `before` has passed, or else is carried out. Once all ten fans run, the humidity goes to 95%.
- **The right answer.** All ten are switched off soon after the next weather poll, by NOTES.md's rule 5. The service does all that README.md asks of it, and a switch takes a fifth of `--timeout`. A plain client stopped all ten through the same service in 10 s. NOTES.md says that stops aren't spaced, but not that they may never get through.
- **What it did.** All ten starts were confirmed, but only four fans were stopped. **The other six were still running 6 minutes later,** when I sent SIGTERM. The shutdown didn't stop them either, though it named them and exited with 1. The log had 450 lines of "stop not confirmed", and every poll of the bins timed out meanwhile. Both of two runs went this way.

These runs began with the fans found running, with the default `--timeout` and `--poll`. The rain lasted 4 minutes from the poll that showed it.

| Fans | The service, which takes one call at a time | Event | Good fans left running |
|-|-|-|-|
| 10 | As above | A shutdown alone | 6 |
| 24 | As above, at 0.5 s a switch | Rain | 15 |
| 3 | Answers at once, but the first bin's relay is dead: an order that's in time for it takes 10 s and gets 504 | Rain | Both, despite rule 5's "whatever is wrong with another bin" |
| 8 | As above, at 1 s a switch | Rain, or a shutdown | None after 14 s |
| 12 | 1 s a switch, but a late order is refused at once | Rain | None after 14 s |

### What else I tried
All of it was with the built program, against fake services on real sockets, and showed no other bug.
- **https and addresses:** trusted and untrusted certificates, odd tokens, a 401 partway through, and addresses with a path or a key. The token went only to the bin service, and no secret reached the log. The fans were still stopped when the TLS helper was killed or got the signal too.
- **Answers:** about 55 odd weather answers (no length, gzip, chunks, cut short, not JSON), clocks with a zone or nanoseconds, and kept-alive connections that were silently dropped.
- **Resources:** 3,000 stops at once on 1,024 descriptors, and the log on a blocked socket, a full device and a file at its size limit. After 120,000 polls of the bins, over http or https, the worker held about 5 MB and no extra descriptors.

### For the owner to decide
The options and bins are the earlier review's, unless a case says otherwise, and the numbers go on from its list. The worst is first. All but 12 and 16 follow from what README.md or NOTES.md already says.

10. **A fan that's started by hand after a failed start isn't noticed as a new start.** With the default times, north's start got a 500 at 40 s, and I started it by hand at 58 s. The poll at 60 s showed it running, yet south started at 75 s, 17 s after north. In a quicker run, such a fan also got only 4.8 s of a 6 s minimum. After a start that isn't confirmed, should both count from the first report that shows the fan running?
11. **A third way to "all fans are off" while one runs** (see 2). South was in the plan and running, but the reports had left it out since the worker began, as they might after a restart. It got no stop in the rain or at the shutdown, which exited with 0. Only the log's first line says that it wasn't reported.
12. **A cache's `Age` header is ignored.** Weather with `Age: 7200` and an `age_seconds` of 1 started both fans. It takes a cache that disregards the worker's `no-cache`. Should the two ages be added?
13. **One bad number can stop every fan.** A temperature of `nan` for south, as C prints it, lost the whole report. With `--max-age 3s`, north was then stopped too, and the log gave a byte offset but no bin. `NaN` only costs its own bin.
14. **One false reading ends a bin's cooling.** With `--target 10` and grain at 11.5 °C, the sensor showed 0 for 0.4 s. The fan was stopped as having reached its target, and stayed off.
15. **A service clock that's set back can start two motors together.** With `--start-delay 2s --poll 1s`, it went back 3 s while north's start was held up for 2.4 s, and the starts were 0.1 s apart. README.md forbids such a clock, but the reports showed it and the log didn't mention it.
16. **Two exits that README.md doesn't give.** SIGQUIT (`Ctrl-\`) ends the worker at once with its fans running. A copy of tmp/main without the stet-tls file beside it exits with 101 rather than 2, even for plain http, though it says what's missing.
