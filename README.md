# Aeration Fan Starter

A worker that cools stored grain. It polls a weather service and a bin service, queues each fan whose air is dry enough and enough cooler than its grain, and starts them one at a time.

## Running it

Build it with `stet build`, which writes tmp/main. To try it on a pretend farm, in quick time:

    python3 test/farm.py 8080 &
    export WEATHER_URL=http://127.0.0.1:8080 BINS_URL=http://127.0.0.1:8080
    tmp/main --max-humidity 70 --min-cooling 5 --start-delay 2s --timeout 1s --poll 2s

Two fans start within ten seconds, and Ctrl-C stops them. It logs what it does, and why, to standard error. Run one worker for each bin service. If that service needs a bearer token, set `BINS_TOKEN` and use https.

| Option | Default | Meaning |
|-|-|-|
| `--max-humidity` | required | The highest relative humidity to blow in, in percent |
| `--min-cooling` | required | How much cooler than the grain the air has to be, in °C |
| `--min-air` | none | The coldest air to blow into any auto bin, from -100 to 100 °C |
| `--target` | none | The grain temperature at which a bin counts as cooled, from -100 to 100 °C |
| `--rewarm` | 2 | How far above its target a cooled bin has to warm up to run again, more than 0 and at most 200 °C |
| `--plan` | none | A CSV file with each bin's mode, target and limits |
| `--check-plan` | | Print the plan with its defaults filled in, and exit |
| `--start-delay` | 30s | The least time between two starts |
| `--min-run` | 30m | The least time that a fan runs |
| `--max-age` | 15m | How long a reading is good for, from when it was measured |
| `--poll` | 1m | The pause between polls of each service. A poll is tried up to three times |
| `--timeout` | 5s | The time limit for each request |

## A plan

Without a plan, every bin goes by the options. `--plan plan.csv` gives each its own, and is read once, at startup:

    bin,mode,target,max_humidity,min_cooling
    north,,10,,
    south,,,60,8
    shed,off,,,
    dryer,manual,,,

Only the `bin` column is needed, and the columns can be in any order. A blank or absent mode is `auto`, and a blank or absent number comes from the option of that name. Numbers have two decimals at most. Save it from a spreadsheet as CSV in UTF-8, with a cell for each column in each row. Empty rows and spaces around a cell are ignored. Otherwise names have to match exactly, and the log says once if a row's bin isn't in the first report.

| Mode | Its fan |
|-|-|
| `auto` | Runs by the bin's own limits and target |
| `off` | Is never started. If a report shows it running, it's ordered off with no minimum run, so it can run for about one `--poll` |
| `manual` | Gets no orders, even at a shutdown. Finding it running still delays the next start |
| no row | Is never started. If it's found running, it's ordered off after a minimum run |

A restart stops the fans, so check the file first, with the options that you run it with. This needs neither service:

    $ tmp/main --max-humidity 70 --min-cooling 5 --plan plan.csv --check-plan
    bin,mode,target,max_humidity,min_cooling
    north,auto,10.00,70.00,5.00
    south,auto,,60.00,8.00
    shed,off,,70.00,5.00
    dryer,manual,,70.00,5.00

A check or a run refuses a bad plan before any request. It exits with 2, and a message such as `aerate: plan.csv: line 4: bin shed is repeated`.

## What it does

- **The queue.** The fan that has waited longest goes first, and of those that joined together, the one with the warmest grain. A start is canceled if its readings expire or stop qualifying. A fan that's canceled, or that a poll shows didn't start, joins again at the back.
- **Broken weather.** If the weather service answers 200 with anything but a usable reading, such as a humidity of 100.5, the last reading stops counting at once. A start that has already been sent can't be called back. After an error status or no whole answer, the last reading stands until it expires.
- **Starts.** An order has `--timeout` to arrive. Its deadline is later than that by as long as the last poll of the bins took, up to another `--timeout`, and the bin service refuses it after that. The start delay and the minimum run count from the deadline, whatever the reply was, so on a quick link starts are about 35 s apart by default. If the start isn't confirmed, they count from the first report that shows the fan running, if that's later, since it may have been started by hand. The queue doesn't wait for that report. The first start waits for the delay and two timeouts, which is 40 s, in case an earlier run had just ordered one.
- **Targets.** An auto bin is cooled once a fresh reading is at or below its target, and until one is at least `--rewarm` above it. A cooled bin doesn't qualify, and the log says that it has reached its target. Missing, broken or expired readings change nothing. A bin begins as not cooled, also after a restart or after being gone.
- **Frost.** Air that's below `--min-air` doesn't qualify, and air that's exactly at it does. It's one limit for all auto bins, so a plan has no column for it. A reading that's too cold cancels the queued starts at once, and stops each fan that has had its minimum run. **Any other fan finishes its minimum run first,** so on a night that's getting colder, leave a margin in `--min-air` or shorten `--min-run`. That includes a fan whose start was already on its way. A bin only cools to about `--min-air` plus its `min_cooling`. A lower target is no error, but it may never be reached.
- **Stops.** After its minimum run, an auto bin's fan is switched off if its readings expire or stop qualifying. A fan that's found running is treated as if it had just started.
- **A busy bin service.** The stops that are due go all at once. If one is still unanswered after half a timeout, the worker makes an extra `GET /bins`, just to see whether it's answered first. If not, and the stop times out, the service is swamped, as happens when it takes one call at a time. The worker then lets it catch up, and sends the rest one or two at a time. The bin that seemed to hold it up goes last, after a pause of 2.5 s for polls and starts. Stops go all at once again when those are done, or when the service shows that it does take calls together.
- **Missing bins.** A bin that was reported before, and that the latest report leaves out, is treated like one whose fan can't be read. It isn't started, and its fan may be running, so unless it's manual, it's ordered off after a minimum run or at a shutdown. If that stop gets a 404 while the bin is still left out, the bin is gone. The log says so once, and whether its fan was last known to be running. It gets no more orders and holds up no shutdown, unless a later report lists it again. Until then, if its fan was last known to be running, a shutdown names it and exits with 1.
- **Shutdown.** SIGTERM, SIGHUP or Ctrl-C switches off every fan that isn't manual, even one that hasn't had its minimum run. It only says that they're off once a fresh poll has answered. A confirmed stop has to be checked by a report that's asked for afterwards, and is sent again while the reports show the fan running. If they can't read that fan, or leave it out, a stop that's confirmed during the shutdown is enough. A poll in the worker's first two timeouts doesn't count, as an earlier run's start may still be on its way. The worker keeps trying for five timeouts and 5 s, which is 30 s by default, and then logs each fan that's left as "may still be running". Each manual fan that may be running is logged as "left alone, and may be running", and "all fans are off" then becomes "all other fans are off". A second Ctrl-C ends it at once, without saying which fans are still running.
- **A blocked log.** The worker carries on while its log can't be written, as after Ctrl-S or with a full pipe. Up to 10,000 lines wait, and come out in order, with their own times. Any more are dropped, and one line in their place says how many. A shutdown waits up to 5 s more for a blocked log, and has the same exit code.

It exits with 0 if the fans are off, with 1 if some may still be running, which it logs, and with 2 if it couldn't begin. Manual fans don't count.

## Limits

- **A restart with a shorter `--timeout`.** The worker saves nothing, so it takes it that the earlier run's timeout was no longer than its own. To shorten it after a kill, or any end but an exit with 0, first wait for two of the old timeouts, which is 10 s by default. Otherwise a late start from the earlier run can come within the start delay of the new one's first.
- **A stuck fan looks like one that's restarted by hand.** The first time that a fan is found running after a confirmed stop, it delays the next start. It doesn't do so again until a report has shown it off or the worker has started it. So if you restart it by hand a second time before a report has shown it off, another motor can start within the start delay. Its own stops and minimum runs are like any other fan's.
- **A bin service that takes one call at a time.** The first stops still go all at once, so most fans need two, and stopping them can take twice their switches' time. At 1 s a switch, a default shutdown has time for about 15 fans. For more, or for several dead relays, lengthen `--timeout`. A service that answers `GET /bins` ahead of switches that are waiting counts as taking many calls at once, so it needs a `--timeout` in which it can stop every fan.
- **A paused virtual machine.** If the machine's own clocks miss a pause, only the bin service's clock shows it, by gaining more than 5 s between two polls. So the worker misses a shorter pause, or one before that service's first answer, and it still trusts a weather reading that was on its way during one. A fan can then start on weather that's older than `--max-age`.

## The services

Temperatures are in °C, and `age_seconds` is how long ago a reading was measured, as a whole number, rounded up.

| Service | Request | Response |
|-|-|-|
| Weather | `GET /current` | `{"temperature": 8.5, "humidity": 55, "age_seconds": 40}` |
| Bins | `GET /bins` | `{"clock": "2027-01-06T09:00:00.000Z", "bins": {"north": {"temperature": 18.5, "age_seconds": 12, "fan_on": false}}}` |
| Bins | `POST /switch` with `{"bin": "north", "on": true, "before": "2027-01-06T09:00:05.000Z"}` | 200 or 204 once the fan is in that state, even if it already was. 409 if it's too late, and 404 for an unknown bin |

A bin whose sensor is broken has a null `temperature`. Whatever is wrong with one bin's entry, the others are still used, as long as the answer as a whole is JSON. In an entry, a bare `nan`, `inf` or `infinity` counts as null, in any letter case, signed or not. `clock` is the bin service's own time, which needn't be right but mustn't go backward. Give it to the millisecond: a clock in whole seconds takes up to a second from an order's time, which a short `--timeout` can't spare. **The service must not switch a fan once its clock has reached `before`.** That's what keeps a delayed request from starting two motors together.

## What's proved

These are proved of the code that decides, for any plan, readings and times that it's given. Readings are rounded to hundredths first, so -2.004 °C counts as -2.

A fan *qualifies* if its bin is auto and isn't cooled, both readings are fresh, and the air is within that bin's own limits and not below `--min-air`. An order is *pending* until its deadline, even if it has been answered. Whether a fan *counts as* on or off is the worker's belief, which rests on the bin service's word.

**Starts**
- A start waits for the start delay after the deadline of every earlier start, and after any report that newly finds a fan running, which includes the first to show it after an unconfirmed start. No other report puts it off, and nor does a stuck fan after its first time. The first start waits for the delay and two timeouts.
- A start is only ordered for a queued fan that qualifies, and never with air that would warm the grain. Its deadline is no later than its readings' expiry.
- No start is ordered on a weather reading that's below `--min-air`, and one that's exactly at it is allowed.
- Once the delay is over, a start is ordered if any queued fan qualifies and has no order pending. Of those, it's the one that has waited longest, or in a tie, the one with the warmest grain.
- Each time that the queue is checked, a fan that counts as off is queued exactly if it qualifies. It keeps its place for as long as it qualifies, and otherwise joins at the back.

**Stops**
- No stop is ever ordered for a manual bin.
- Any other fan that may be running is due a stop once it doesn't qualify, has had its minimum run and has no order pending. Only a shutdown orders it off sooner, and a frost doesn't.
- The minimum run counts from a start's deadline, or from when the fan was found running or unreadable. An `off` bin's fan that was found running gets none.
- At a shutdown, every fan is due a stop that may be running, isn't manual and has no order pending.
- A stop that's due is ordered, unless it's held back for a swamped service. That it then gets its turn is only tested.

**Whether a fan is on**
- Unless its bin is gone, a fan that may be running comes to count as off in just two ways:
  - A report that was asked for after its start's deadline shows it off.
  - The service confirms a stop, and since that stop was ordered, the fan has had no other order and hasn't been newly found running.
- A fan that a report shows running counts as on, unless its stop was confirmed after the report was asked for.
- A fan that a report can't read, or leaves out, may be running. Only a shutdown's confirmed stop outweighs that, or until the fan's last order's deadline, one that's newer than the report.
- A bin is forgotten as gone only when a stop has got a 404, and the reports have left it out since that stop was ordered. The other bins stay as they were. If its fan counted as on, a shutdown's list of those that may be running has it until a report lists it again.
- Once a report has been read, each bin gets the reading that it gives that bin.
- A shutdown only succeeds if every fan whose bin isn't gone or manual counts as off. It also needs a report that was asked for after it began, and after the worker's first two timeouts. The latest report has to show each such fan off, and have been asked for after its stop was confirmed, unless it can't read that fan or leaves it out. No gone bin may be on that list of those that may be running. Every manual fan that may be running is on its list of those left alone.

**Readings and orders**
- A reading that's accepted is good until it's `--max-age` old and no longer, counting the age that it came with and the time since it was asked for.
- A reading that's fresh when its report arrives makes its bin cooled if it's at or below the target, and ends that if it's at least `--rewarm` above. No other reading changes it, and nor does a missing one.
- A weather reading that's found to be broken replaces the last one and empties the queue. So does one that's below `--min-air`.
- An order's deadline is one to two timeouts away, or sooner for a start whose readings expire first.
- An order's request names its bin, and says on only for a start. Its `before` is no later than its deadline, if the two clocks run at the same rate. It's only tested that `before` leaves the order time to arrive.
- Only a 200 or a 204 confirms a stop.

**The log**
- No more than 10,000 lines wait. The compiler checks that the running worker, with its HTTP client, calls none of the ways to log or print that wait for a reader.

## What's only tested

- Reading the services' answers: the JSON, keeping one bin's faults from the others, rounding, which readings count as broken, and which answers as whole.
- Reading, refusing and printing a plan, finding a bin's row in it, and that a new bin begins as not cooled.
- That the worker gives the deciding code the right options, times and clock, asks it often enough, and sends all the stops that it orders and no others. So it's only tested that a fan really gets its turn, and that a shutdown ends.
- Noticing a swamped service, and which stops and starts wait for it.
- That finding a fan running puts off the next start by no more than the start delay.
- The last tie in the queue, counting the time that the computer was asleep or paused, retries, signals, restarts and the exit code.
- What the log says, its order, its count of dropped lines, and that writing it never waits.

The tests run the whole program against fake services with lost replies, late requests, slow links, garbled bins, stuck and dead relays, calls taken in turn, outages and kills. In every such run, the fake checks that starts are spaced, that each was for an auto bin with fresh readings within the options' limits, that no manual bin got an order, and that only a shutdown or an `off` mode cut a run short. None of the runs with faults sets `--min-air`. Scripts run the built program against a real server, with up to 15,000 bins or one call at a time, and with its log on a full pipe, a closed one and a stopped terminal.

Nothing here can check that the real bin service honors `before`, or tells the truth about its fans.
