# Notes

## Rules that must always hold
1. **Starts are spaced.** The worker never starts a fan within the start delay of the one before, even if a reply is lost, a request arrives late or the worker is restarted. README.md's limits give the exceptions.
2. **Only a fan that qualifies is started.** Its bin is auto and isn't cooled. Neither reading has expired, and no broken one has come since. The air is dry enough and enough cooler than the grain, by that bin's own limits, and isn't below `--min-air`. A queued start is canceled once any of that stops being true.
3. **A fan gets its minimum run.** Changing conditions, even a frost, never switch it off sooner.
4. **One bin doesn't hold up the rest.** A working fan that should run gets its turn, and one that shouldn't is switched off unless it's manual, whatever is wrong with another bin, and even if the bin service takes one call at a time. Rule 1 outranks this one.
5. **A shutdown tells the truth.** It switches off the fans that aren't manual, or says that some may still be running. It never says that they're off while its latest report shows one running, while it's in doubt about one, or while a gone bin's fan was last known to be running.
6. **A manual bin never gets an order.** A shutdown names each manual fan that may be running, which doesn't hold it up or change its exit code.
7. **The log never holds up a fan.** Whether anyone reads it makes no difference to them.

## Other rules

### Readings
- A reading that's exactly at a limit qualifies, and one that's exactly `--max-age` old has expired.
- A temperature outside -100 to 100 °C, a humidity outside 0 to 100%, an age that's negative or isn't whole, or anything else that isn't a number is a broken sensor. That leaves the weather, or just the one bin, without a reading.
- A bare `nan` or `inf` in place of a bin's whole entry only costs that bin. Outside `bins`, only `NaN`, `Infinity` and `-Infinity` are let pass.
- Any 2xx from the weather service counts as a 200 does. If its answer gives no length, JSON that breaks off is no whole answer, and an empty body is a broken reading.
- After a poll of the bins that gets an error status or no whole answer, the earlier readings stand until they expire. No failure of a service ends the worker.
- Time that the computer spends asleep counts like any other. If the bin service's clock still gains more than 5 s on the worker's between two polls, the weather reading expires.
- A reading counts toward a target if it's fresh when its report arrives, whatever the weather is and whether or not the fan is running.

### Starts
- Fans that join the queue together with equally warm grain go in the order that they were first reported.
- A start by anyone else only delays the worker's next once a poll has shown it.
- A fan that's found running after a report has shown it off always delays the next start, and is no longer taken to be stuck. So one that the reports show coming on more often than the start delay holds up the queue. A manual fan only delays a start again if a report has shown it off in between.

### Stops
- The same limits start and stop a fan, so only the minimum run keeps it from cycling at a limit. `--rewarm` is just for targets.
- A stop that isn't confirmed is sent again once its deadline has passed and it's that bin's turn. So if its reply was lost, and someone restarts the fan before a poll has shown it off, that run gets no minimum.
- Once a report has shown an `off` bin's fan running, its stop is repeated until it's known to be off, even if it then can't be read. Like any stop, it first waits for that bin's last order to run out, for the replies to any stops that are on their way, and for its turn at a swamped service.
- A shutdown that gets no report in time names each readable fan whose confirmed stop is still unchecked, even if that stop came before the shutdown.

### Bins that can't be read, or are missing
- A bin whose `fan_on` isn't plainly true or false, or that's listed twice, has no reading, so its fan isn't started. The fan may be running, so it's ordered off a minimum run after that was first seen, and again a minimum run after each stop, or at a shutdown. So one that the farmer starts meanwhile may be stopped sooner than a minimum run. It doesn't delay another fan's start.
- A 404 only shows that a bin is gone if the reports have left it out ever since that stop was sent. Otherwise the stop is sent again. A start's 404 shows nothing.
- A fan whose start was ordered counts as last known to be running, until a report or a confirmed stop shows otherwise.
- A manual fan may be running if it was last shown running, can't be read or is left out.
- A row whose bin has never been reported puts no fan in doubt, so a shutdown neither orders it off nor names it.

### A busy bin service
- A swamped bin service that stays silent still gets one stop after three timeouts, another after four more, and so on, in case only its reports hang. No fan is started meanwhile, or while a bin that held up the service is being tried again.
- After two starts in a row time out, the next waits until the bin service answers a call.

### The plan
- A plan has commas between its cells, and its column names and modes are in lower case. A column with no name is an unknown one. A row with more or fewer cells than the header is malformed, unless it's empty, since the cell that was lost may have said `off`.
- Spaces around a cell are ignored inside its quotes too, and so are tabs and no-break spaces around its text.
- A plan with a header and no rows is valid, and no bin qualifies.
- `--check-plan` needs the same options as a run, so `--max-humidity` and `--min-cooling` are required even if every row has its own. It exits with 2 if the plan can't be printed.

### The log
- The log gives a bin's mode, its missing row or its target as the reason ahead of anything about the readings. It only says that the air is too cold if no other reason applies.
- Lines also wait if the log is closed or its disk is full, but a shutdown doesn't wait for such a log. A line that fills the disk is written again in full.
