# Aeration Fan Starter

This program cools stored grain by running each bin's fan while the outside air will do it good. You leave it running, and it polls one web service for the weather and another that reports the bins' temperatures and switches their fans. It starts the fans one at a time, because each motor draws a surge of current as it starts.

## Try it

These commands build the program, and run it in quick time against a pretend farm with three bins:

    stet build
    python3 test/farm.py 8080 &
    export WEATHER_URL=http://127.0.0.1:8080 BINS_URL=http://127.0.0.1:8080
    tmp/main --max-humidity 70 --min-cooling 5 --start-delay 2s --timeout 1s --poll 2s

Two fans start within ten seconds. Press Ctrl-C to switch them off. The program logs what it does to standard error, with the time in front of each line:

    fan north: queued
    fan south: queued
    fan shed: idle, as the air isn't cool enough
    fan south: started
    fan north: started
    shutting down
    fan north: stopped for the shutdown
    fan south: stopped for the shutdown
    all fans are off

The pretend farm stops by itself after ten minutes. On a real farm, set the two addresses to [your own services](#the-services), and leave out the last three options. If the bin service needs a bearer token, set `BINS_TOKEN` and use https.

## An ordinary night

Say that you run it with `--max-humidity 70 --min-cooling 5`, and the grain is at 18 °C.

1. **The air cools.** A fan *qualifies* once the air is at most 70% humid and at least 5 °C cooler than its grain, by readings that are less than 15 minutes old. So at 13 °C, it joins the queue.
2. **The fans start in turn,** about 35 seconds apart, and no sooner than 40 seconds after the program began. The one that has waited longest goes first, and in a tie, the one with the warmest grain. A fan that stops qualifying while it waits loses its place.
3. **The morning turns damp.** Each fan that no longer qualifies is switched off, once it has had its minimum run of 30 minutes. It joins the queue again when the air is right.

A fan that you start by hand is treated as if it had just started when the program finds it running. So it delays the next start, and may be switched off after a minimum run. To prevent that, make its bin `manual` in [a plan](#a-plan-for-each-bin).

**To stop the program,** press Ctrl-C, or send it SIGTERM or SIGHUP. It switches off every fan that isn't manual, even one that hasn't had its minimum run, and checks that with the bin service. It keeps trying for 30 seconds by default, and then logs each fan that "may still be running". A second Ctrl-C ends it at once, without naming them.

It exits with 0 if the fans are off, with 1 if some may still be running, and with 2 if it couldn't begin. Manual fans don't count.

## Options

| Option | Default | Meaning |
|-|-|-|
| `--max-humidity` | required | The highest relative humidity to blow in, in percent |
| `--min-cooling` | required | How much cooler than the grain the air has to be, in °C |
| `--min-air` | none | The coldest air to blow into any auto bin, from -100 to 100 °C |
| `--target` | none | The grain temperature at which a bin counts as cooled, from -100 to 100 °C |
| `--rewarm` | 2 | How far above its target a cooled bin has to warm up to run again, more than 0 and at most 200 °C |
| `--plan` | none | A CSV file with each bin's mode, target and limits |
| `--check-plan` | | Print the plan with its defaults filled in, and exit |
| `--start-delay` | 30s | The least time between two starts |
| `--min-run` | 30m | The least time that a fan runs |
| `--max-age` | 15m | How long a reading is good for, from when it was measured |
| `--poll` | 1m | The pause between polls of each service. A poll is tried up to three times |
| `--timeout` | 5s | The time limit for each request |

**A target** keeps a bin from being cooled further than it needs. Once its grain is at or below the target, its fan doesn't qualify until the grain is at least `--rewarm` above it. A restart forgets which bins were cooled.

**In a frost,** air that's below `--min-air` doesn't qualify. A fan that's running still finishes its minimum run, so leave a margin on a night that's getting colder. A bin only cools to about `--min-air` plus `--min-cooling`, so it may never reach a lower target.

## A plan for each bin

Without a plan, every bin goes by the options. To give each its own, save a file like this as plan.csv, and add `--plan plan.csv`:

    bin,mode,target,max_humidity,min_cooling
    north,,10,,
    south,,,60,8
    shed,off,,,
    dryer,manual,,,

Only the `bin` column is needed, and the columns can be in any order. A blank or absent mode is `auto`, and a blank or absent number comes from the option of that name. Numbers have two decimals at most. A spreadsheet can save the file, as CSV in UTF-8. Names have to match the bin service's exactly, and the log says once if a row's bin isn't in the first report.

| Mode | What happens to its fan |
|-|-|
| `auto` | It runs by the bin's own limits and target. |
| `off` | It's never started. If a report shows it running, it's ordered off with no minimum run. |
| `manual` | It gets no orders, even at a shutdown. Finding it running still delays the next start. |
| no row | It's never started. If it's found running, it's ordered off after a minimum run. |

The plan is only read at startup, and a restart stops the fans. So check a new plan first, which needs neither service:

    $ tmp/main --max-humidity 70 --min-cooling 5 --plan plan.csv --check-plan
    bin,mode,target,max_humidity,min_cooling
    north,auto,10.00,70.00,5.00
    south,auto,,60.00,8.00
    shed,off,,70.00,5.00
    dryer,manual,,70.00,5.00

A check or a run refuses a bad plan before any request. It exits with 2, and a message such as `aerate: plan.csv: line 4: bin shed is repeated`.

## When something goes wrong

The program carries on through all of these. [NOTES.md](NOTES.md) has the exact rules.

- **A service is down.** Its last readings stand until they expire, and then the fans that depend on them stop qualifying.
- **A sensor is broken.** Its last reading stops counting at once. A bin's sensor only costs that bin its fan, but the weather's affects them all.
- **A reply is lost.** Every order has a deadline, and the start delay and the minimum run count from that, whatever the reply was. A stop that isn't confirmed is sent again.
- **A bin drops out of the reports.** Its fan isn't started. It may be running, so unless it's manual, it's ordered off after a minimum run.
- **The bin service is swamped.** Stops usually go all at once. If the service can't keep up, they go one or two at a time.
- **Nobody reads the log,** as after Ctrl-S. Up to 10,000 lines wait, and any more are dropped and counted.

## Limits

- **The reading that arrived last wins,** even if it was measured earlier. A cache's `Age` header is ignored, and an age such as `4e1` counts as broken.
- **One false low reading can make a bin count as cooled.**
- **A plan that's cut short, or misspells a bin, can leave a manual fan unprotected.** Read what `--check-plan` prints, and the log's first lines.
- **A planned bin that was never reported may still run** after "all fans are off".
- **SIGQUIT (`Ctrl-\`) leaves the fans running.**
- **A copy of the program needs its stet-tls file beside it,** or it exits with 101.
- **If 10,000 lines already wait for the log, a shutdown's own lines are dropped too.** The exit code is still right.
- **Run just one copy for each bin service.** Nothing stops a second, and two can start their fans together.
- **A restart with a shorter `--timeout` can start two fans too close together,** since the program saves nothing. Unless the last run exited with 0, first wait for two of its timeouts.
- **A fan that you keep restarting looks like a stuck one.** A fan that's found running after a confirmed stop delays the next start only once, until a report shows it off or the program starts it. So another motor can start within the start delay of your second restart.
- **A bin service that takes one call at a time is slow to stop many fans.** At 1 second a switch, a default shutdown has time for about 15. For more, or for several dead relays, lengthen `--timeout`. If the service answers `GET /bins` ahead of waiting switches, it needs a `--timeout` in which it can stop every fan.
- **A paused virtual machine can start a fan on weather that's too old.** If its own clocks miss the pause, the program goes by the bin service's. That misses a pause of 5 seconds or less, one before that service's first answer, and a weather reading that was on its way during one.

## The services

Temperatures are in °C, and `age_seconds` is how long ago a reading was measured, as a whole number, rounded up.

| Service | Request | Response |
|-|-|-|
| Weather | `GET /current` | `{"temperature": 8.5, "humidity": 55, "age_seconds": 40}` |
| Bins | `GET /bins` | `{"clock": "2027-01-06T09:00:00.000Z", "bins": {"north": {"temperature": 18.5, "age_seconds": 12, "fan_on": false}}}` |
| Bins | `POST /switch` with `{"bin": "north", "on": true, "before": "2027-01-06T09:00:05.000Z"}` | 200 or 204 once the fan is in that state, even if it already was. 409 if it's too late, and 404 for an unknown bin |

A bin whose sensor is broken has a null `temperature`. Whatever is wrong with one bin's entry, the others are still used, as long as the answer as a whole is JSON.

`clock` is the bin service's own time, which needn't be right but mustn't go backward. Give it to the millisecond, since a clock in whole seconds takes up to a second from an order's time. **The service must not switch a fan once its clock has reached `before`,** which is the order's deadline. That's what keeps a delayed request from starting two motors together.

## What's proved

The compiler proves these of the code that makes the decisions, for any plan, readings and times that it's given. They're about the orders that the program gives and what it believes of the fans. Nothing here can check that a real bin service honors `before`, or tells the truth.

- **Starts are spaced.** A start waits for the start delay after the deadline of every earlier start, and after a fan is newly found running, unless that fan looks stuck.
- **Only a fan that qualifies is started.** Its bin is auto and isn't cooled, the air is within its limits and not below `--min-air`, and the order runs out before either reading expires.
- **The queue is fair.** Each time that it's checked, it holds just the idle fans that qualify. Once the delay is over, the next start is for the one that has waited longest, of those that still qualify and whose last order has run out.
- **Only a shutdown cuts a run short,** apart from the fan of an `off` bin. A manual bin gets no order at all.
- **A fan that shouldn't run is due a stop,** unless it's manual, once it has had its minimum run and its last order has run out. Each time that stops are ordered, all that are due go together, unless an earlier one has gone unanswered.
- **A shutdown gives no false comfort.** It only succeeds after a fresh report that shows no fan running but the manual ones. Every other fan that it knows of has to have been shown off or had its stop confirmed, unless its bin is gone and the fan wasn't last known to be running.
- **No more than 10,000 lines wait for the log.**

`stet prove --list-claims` lists the exact claims.

## What's only tested

- Reading the services' answers and the plan is only tested. That includes rounding, which readings count as broken, and keeping one bin's faults from the others.
- So is giving the deciding code the right options and times, asking it often enough, and sending all that it orders. So it's only tested that a fan really gets its turn, and that a shutdown ends.
- So is all that happens once a stop has gone unanswered, including that the stops which are held back get through, and which starts wait for a busy service.
- So are retries, signals, restarts, the exit code, and counting the time that the computer was asleep.
- So are what the log says, its order, and that writing it never waits.

The tests run the whole program against fake services with lost replies, slow links, garbled bins, dead relays, outages and kills. The fake fails a test if two starts are too close, a fan starts on bad readings, a manual bin gets an order, or anything but a shutdown or an `off` mode cuts a run short. None of the runs with random faults sets `--min-air`. Scripts also run the built program against a real server, with up to 15,000 bins.

## Working on it

`stet test` runs the tests in seconds. A change has to pass `stet prove --thorough` and `stet test --thorough --scripts`.

| Where | What's there |
|-|-|
| src/conditions.stet, bin.stet, fan.stet, history.stet | The rules for one bin and its fan |
| src/controller.stet, controller/ | The queue, the starts, the stops and the shutdown, across all the bins |
| src/pace.stet | When to send orders to a busy bin service |
| src/worker.stet | The tasks that connect all those to the services, the clock and the log |
| src/weather.stet, bin_service.stet | The two services' clients |
| src/scenes/ | Tests of the whole program on a fake farm, by subject |
| test/ | Scripts that run the built program |
