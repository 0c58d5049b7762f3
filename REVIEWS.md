# Reviews

## 2027-01-06, of 43363e9 (after `--min-air`)

**No bug found.** Some cases that could hurt a farmer are listed below, for the owner to decide.

### What I tried
All of it was with the built program, against fake services on real sockets.
- **Input:** air at and just below `--min-air`, odd values for the options, and about 40 odd plans, also through a link and a pipe, with the printed ones read back. Bins had odd names, huge numbers, deep nesting and repeated fields, and the service's clock was set from the year 0 to 9999.
- **Failing calls:** redirects, `Retry-After`, an answer that trickles, 299 hanging switches beside a good one, and 3,000 bins removed at once. In eight one-minute runs with changing weather and 30% of calls lost, late or refused, no starts were too close and no run was too short.
- **The process:** kills and restarts, a pause, repeated signals, `nohup`, a closed terminal and closed descriptors. With the log blocked, 5,000 failed TLS handshakes didn't hold up a stop.

### For the owner to decide
Unless a case says otherwise, the options were `--max-humidity 70 --min-cooling 5 --min-air -2 --start-delay 1s --timeout 500ms --poll 300ms --min-run 2s`. The air was at 2 °C and 55%, with north at 20 °C and south at 18. The worst is first. All but 4, 7 and 9 follow from what README.md or NOTES.md already says.

1. **Frost is blown in for a whole minimum run.** With `--min-run 20s`, the air fell to -30 °C just after north started, and north ran on for 20 s. By default that's 30 minutes. The ticket says "as soon as", but SPEC.md gives the minimum run, and this is NOTES.md's open question. A kill and restart in a frost also gives every running fan a new minimum run, even one that has had its own. Should frost come first?
2. **"All fans are off", and an exit with 0, while a fan runs.** I saw it in two ways. Should either be named at the shutdown, with an exit of 1?
   - The service answered 204 to shed's stops, but every report still showed its fan running, as with a stuck relay. The worker had seen that about 30 times, and still took the last 204 on trust.
   - With both fans running, the service began to list no bins and to answer 404, as it might while it starts up. Both bins were logged as gone and last known to be running, but a shutdown 5 s into that named neither.
3. **One stuck fan can keep every other from starting.** With that same shed as `off` in the plan, and `--start-delay 2s --poll 1s`, north was queued and never started in 30 s. Each poll finds shed running anew. It takes a `--poll` that's shorter than the start delay, so the defaults are safe. The log doesn't say why north waits. Should a fan that no report has shown off count as a new start?
4. **An older reading overrides a newer one.** The weather service gave -10 °C with an age of 1 s, and 3 s later 2 °C with an age of 800 s, as a lagging second server might. Both fans started, though the latest measurement was too cold and still fresh. An older grain reading likewise ended a bin's being cooled, and its fan started. Should the reading that was measured last win?
5. **A weather outage hides a frost.** With `--start-delay 4s`, the service began to answer 500 while north was queued. North started on the last reading. By default that can be up to 15 minutes old, and the minimum run then follows.
6. **Two motors can start together.** Two workers on one service started fans 0.02 s apart. With `--start-delay 2s`, a kill and a restart that cut `--timeout` from 3s to 200ms put a late start 0.2 s from the next.
7. **A plan that's cut short can start a manual fan.** `bin,mode`, `north,auto` and then `dryer,` with no line ending is a valid plan, and dryer was started. `--check-plan` does show such a row as `auto`.
8. **A misspelled manual row doesn't protect its fan.** The plan had `dryer,manual` and the service had `Dryer`, running. It was stopped after a minimum run. The log warns of both names, but `--check-plan` can't.
9. **An age with an exponent counts as broken.** `"age_seconds": 4e1` is refused, though `40.0` is accepted. No fan starts on it, and for the weather the log says why.
