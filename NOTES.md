# Notes

## Rules that must always hold
1. **Starts are spaced.** The worker never starts a fan within the start delay of the one before, even if a reply is lost, a request arrives late or the worker is restarted. README.md's limits give the exceptions.
2. **Only a fan that qualifies is started.** Its bin is auto and isn't cooled. Neither reading has expired, and no broken one has come since. The air is dry enough and enough cooler than the grain, by that bin's own limits, and isn't below `--min-air`. A queued start is canceled once any of that stops being true.
3. **A fan gets its minimum run.** Changing conditions, even a frost, never switch it off sooner.
4. **One bin doesn't hold up the rest.** A working fan that should run gets its turn, and one that shouldn't is switched off unless it's manual, whatever is wrong with another bin, and even if the bin service takes one call at a time. Rule 1 outranks this one.
5. **A shutdown tells the truth.** It switches off the fans that aren't manual, or says that some may still be running. It never says that they're off while its latest report shows one running, while it's in doubt about one, or while a gone bin's fan was last known to be running.
6. **A manual bin never gets an order.** A shutdown names each manual fan that may be running, which doesn't hold it up or change its exit code.
7. **The log never holds up a fan.** Whether anyone reads it makes no difference to them.

## Other rules

### Readings
- Readings are rounded to hundredths, so -2.004 °C counts as -2. One that's exactly at a limit qualifies, and one that's exactly `--max-age` old has expired.
- A temperature outside -100 to 100 °C, a humidity outside 0 to 100%, an age that's negative or isn't whole, or anything else that isn't a number is a broken sensor. That leaves the weather, or just the one bin, without a reading.
- A bare `nan`, `inf` or `infinity` in a bin's entry, or in place of it, counts as null, in any letter case, signed or not. Outside `bins`, only `NaN`, `Infinity` and `-Infinity` are let pass.
- Any 2xx from the weather service without a usable reading is a broken one. If its answer gives no length, JSON that breaks off is no whole answer, and an empty body is a broken reading.
- An error status, or no whole answer, counts as the service being down. No failure of a service ends the worker.
- Time that the computer spends asleep counts like any other. If the bin service's clock still gains more than 5 s on the worker's between two polls, the weather reading expires.
- A reading counts toward a target if it's fresh when its report arrives, whatever the weather is and whether or not the fan is running. Missing, broken and expired ones change nothing. A bin that was gone comes back as not cooled.

### Orders
- An order has `--timeout` to arrive. Its deadline is later than that by as long as the last poll of the bins took, up to another `--timeout`. A start's is no later than its readings' expiry.
- A bin gets no other order until its last one's deadline, even if that was answered. So a start that has been sent can't be called back, and its fan gets a minimum run.
- Only a 200 or a 204 confirms an order.
- A fan counts as running from when its start is ordered. That ends when a report that was asked for after the start's deadline shows it off, or when a stop is confirmed and the fan has had no other order, and hasn't been newly found running, since that stop was sent.

### Starts
- The first start waits for the start delay and two timeouts, in case an earlier run had just ordered one.
- If a start isn't confirmed, the start delay and the minimum run count from the first report that shows the fan running, if that's after its deadline, since it may have been started by hand. The queue doesn't wait for that report.
- A fan whose start is canceled, or that a poll shows didn't start, joins the queue again at the back.
- Fans that join the queue together with equally warm grain go in the order that they were first reported.
- A start by anyone else only delays the worker's next once a poll has shown it.
- A fan that's found running after a report has shown it off always delays the next start, and is no longer taken to be stuck. So one that the reports show coming on more often than the start delay holds up the queue. A manual fan only delays a start again if a report has shown it off in between.

### Stops
- The same limits start and stop a fan, so only the minimum run keeps it from cycling at a limit. `--rewarm` is just for targets.
- A stuck fan gets its stops and minimum runs like any other.
- A stop that isn't confirmed is only sent again once its deadline has passed and it's that bin's turn. So if its reply was lost, and someone restarts the fan before a poll has shown it off, that run gets no minimum.
- Once a report has shown an `off` bin's fan running, its stop is repeated until it's known to be off, even if it then can't be read. Like any stop, it first waits for that bin's last order to run out, for the replies to any stops that are on their way, and for its turn at a swamped service.

### A shutdown
- It keeps trying for five timeouts and 5 s.
- It only says that the fans are off once a poll has answered that was asked for after it began, and after the worker's first two timeouts, as an earlier run's start may be on its way until then.
- A confirmed stop has to be checked by a report that's asked for afterwards, and is sent again while the reports show the fan running. If they can't read that fan, or leave it out, a stop that's confirmed during the shutdown is enough.
- A manual fan that was last shown running, can't be read or is left out is logged as "left alone, and may be running". "All fans are off" then becomes "all other fans are off".
- A shutdown that gets no report in time names each readable fan whose confirmed stop is still unchecked, even if that stop came before the shutdown.

### Bins that can't be read, or are missing
- A bin whose `fan_on` isn't plainly true or false, or that's listed twice, has no reading, so its fan isn't started. The fan may be running, so it's ordered off a minimum run after that was first seen, and again a minimum run after each stop, or at a shutdown. So one that the farmer starts meanwhile may be stopped sooner than a minimum run. It doesn't delay another fan's start.
- A bin that was reported before, and that the latest report leaves out, is treated in the same way.
- Such a bin is gone if a stop gets a 404, and the reports have left it out ever since that stop was sent. Otherwise the stop is sent again. A start's 404 shows nothing.
- The log says once that a bin is gone, and whether its fan was last known to be running. It gets no more orders and holds up no shutdown, unless a report lists it again. Until then, if its fan was last known to be running, a shutdown names it and exits with 1.

### A busy bin service
- If a stop is still unanswered after half a timeout, the worker makes an extra `GET /bins`, just to see whether that's answered first. If not, and the stop times out, the service is swamped.
- The worker lets a swamped service catch up before it sends the other stops. The bin that seemed to hold it up goes last, after a pause of 2.5 s for polls and starts. Stops go all at once again when those are done, or when the service shows that it does take calls together.
- A swamped bin service that stays silent still gets one stop after three timeouts, another after four more, and so on, in case only its reports hang. No fan is started meanwhile, or while a bin that held up the service is being tried again.
- After two starts in a row time out, the next waits until the bin service answers a call.

### The plan
- A plan has commas between its cells, and its column names and modes are in lower case. A column with no name is an unknown one. A row with more or fewer cells than the header is malformed, unless it's empty, since the cell that was lost may have said `off`.
- Empty rows are ignored. So are spaces around a cell, even inside its quotes, and tabs and no-break spaces around its text.
- `--min-air` is one limit for all the auto bins, so a plan has no column for it. A target that it puts out of reach is no error.
- A plan with a header and no rows is valid, and no bin qualifies.
- `--check-plan` needs the same options as a run, so `--max-humidity` and `--min-cooling` are required even if every row has its own. It exits with 2 if the plan can't be printed.

### The log
- The log gives a bin's mode, its missing row or its target as the reason ahead of anything about the readings. It only says that the air is too cold if no other reason applies.
- Lines that had to wait come out in order, with their own times. A shutdown waits up to 5 s more for a blocked log.
- Lines also wait if the log is closed or its disk is full, but a shutdown doesn't wait for such a log. A line that fills the disk is written again in full.
