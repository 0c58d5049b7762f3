# Notes

## Open questions about the spec
- **Does a start by hand use up a fan's one delay, if a report showed it off first?** I took it that a report that shows a fan off begins the count again. So that start delays the next one, and so does the first time that the fan then outlasts a confirmed stop. That's the safer reading for the motors, and costs the queue one more start delay at most.

## Rules that must always hold
1. The worker never starts a fan within the start delay of the one before, even if a reply is lost, a request arrives late or the worker is restarted. The one exception is a restart by hand that looks like a stuck fan, as README.md's limits say.
2. A fan is only started for an auto bin that isn't cooled, when the air is dry enough and enough cooler than its grain, by that bin's own limits.
3. No fan is started on readings that have expired. A queued start is canceled when its readings expire or stop qualifying.
4. Changing conditions, even a frost, never switch a fan off before it has had its minimum run time.
5. A working fan that should run gets its turn, and one that shouldn't is switched off unless it's manual, whatever is wrong with another bin, and even if the bin service takes one call at a time.
6. When I stop the worker, it switches the fans off, or tells me that some may still be running. It names each manual fan that may be running, which doesn't hold it up or change its exit code.
7. No fan starts on a weather reading once the service has given a broken one after it.
8. The worker never says that all fans are off while its latest report shows one running that isn't manual, while it's in doubt about such a fan, or while a gone bin's fan was last known to be running.
9. Whether anyone reads the log makes no difference to the fans.
10. A manual bin never gets an order.
11. No fan is started on a weather reading that's below `--min-air`.

## Other rules
- A shutdown switches every fan but the manual ones off at once, even one that hasn't had its minimum run.
- A shutdown that gets no report in time names each readable fan whose confirmed stop is still unchecked, even if that stop came before the shutdown.
- Stale readings count as changed conditions, so a running fan is switched off once it has had its minimum run.
- The worker takes over every fan that it finds running, unless it's manual. So it may switch off one that the farmer started, even if its bin isn't in the plan.
- There's one worker for each bin service. Nothing stops a second, and two can start their fans together. A start by anyone else only delays the worker's next once a poll has shown it.
- A fan that's found running after a report has shown it off always delays the next start, as rule 1 outranks rule 5. So one that the reports show coming on more often than the start delay holds up the queue.
- The worker saves nothing, so rule 1 supposes that an earlier run's `--timeout` was no longer than its own. README.md gives the wait before a shorter one.
- Rule 3 supposes that the worker's clock or the bin service's shows any pause. README.md says what a paused virtual machine can miss.
- Readings are rounded to hundredths. One that's exactly at a limit qualifies, and one that's exactly `--max-age` old has expired.
- A temperature outside -100 to 100 °C, a humidity outside 0 to 100%, an age that's negative or isn't whole, or anything else that isn't a number is a broken sensor. That leaves the weather, or just the one bin, without a reading.
- A bare `nan` or `inf` in place of a bin's whole entry only costs that bin. Outside `bins`, only `NaN`, `Infinity` and `-Infinity` are let pass.
- Any 2xx from the weather service counts as a 200 does. If its answer gives no length, JSON that breaks off is no whole answer, and an empty body is a broken reading.
- After a poll that gets an error status or no whole answer, the earlier readings stand until they expire. No failure of a service ends the worker.
- A bin whose `fan_on` isn't plainly true or false, or that's listed twice, has no reading, so its fan isn't started. The fan may be running, so it's ordered off a minimum run after that was first seen, and again a minimum run after each stop, or at a shutdown. So one that the farmer starts meanwhile may be stopped sooner than a minimum run. It doesn't delay another fan's start.
- A 404 only shows that a bin is gone if the reports have left it out ever since that stop was sent. Otherwise the stop is sent again. A start's 404 shows nothing.
- A fan whose start was ordered counts as last known to be running, until a report or a confirmed stop shows otherwise.
- The same limits start and stop a fan, so only the minimum run keeps it from cycling at a limit. `--rewarm` is just for targets.
- Fans that join the queue together with equally warm grain go in the order that they were first reported.
- A stop that isn't confirmed is sent again once its deadline has passed and it's that bin's turn. So if its reply was lost, and someone restarts the fan before a poll has shown it off, that run gets no minimum.
- A swamped bin service that stays silent still gets one stop after three timeouts, another after four more, and so on, in case only its reports hang. No fan is started meanwhile, or while a bin that held up the service is being tried again.
- After two starts in a row time out, the next waits until the bin service answers a call.
- Lines also wait if the log is closed or its disk is full, but a shutdown doesn't wait for such a log. A line that fills the disk is written again in full.
- Time that the computer spends asleep counts like any other. If the bin service's clock still gains more than 5 s on the worker's between two polls, as when a virtual machine is paused, the weather reading expires.
- A plan is UTF-8 with commas, and its column names and modes are in lower case. A column with no name is an unknown one. A row with more or fewer cells than the header is malformed, unless it's empty, since the cell that was lost may have said `off`.
- Spaces around a plan's cell are ignored inside its quotes too, and so are tabs and no-break spaces around its text.
- A plan with a header and no rows is valid, and no bin qualifies.
- `--check-plan` needs the same options as a run, so `--max-humidity` and `--min-cooling` are required even if every row has its own. It exits with 2 if the plan can't be printed.
- A reading counts toward a target if it's fresh when its report arrives, whatever the weather is and whether or not the fan is running.
- The log gives a bin's mode, its missing row or its target as the reason ahead of anything about the readings. It only says that the air is too cold if no other reason applies.
- Once a report has shown an `off` bin's fan running, its stop is repeated until it's known to be off, even if it then can't be read. Like any stop, it first waits for that bin's last order to run out, for the replies to any stops that are on their way, and for its turn at a swamped service.
- A manual fan may be running if it was last shown running, can't be read or is left out. It delays the next start again only if a report has shown it off in between.
- A row whose bin has never been reported puts no fan in doubt, so a shutdown neither orders it off nor names it.
