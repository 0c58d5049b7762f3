# Notes

## Open questions about the spec
- **Does the minimum run time hold at shutdown?** The spec protects a fan from "changing conditions", and leaves shutdown to the builder. A shutdown switches every fan off at once, since a fan that nobody watches can blow wet air into the grain.
- **What if a running fan's readings go stale?** The spec only speaks of queued starts. Stale readings count as changed conditions, so the fan is switched off once it has had its minimum run.
- **Whose is a fan that the worker didn't start?** The worker can't tell one that was started by hand from one that an earlier run left on. It takes over both, so it may switch off a fan that the farmer started.

## Rules that must always hold
1. The worker never starts a fan within the start delay of the one before, even if a reply is lost, a request arrives late or the worker is restarted.
2. No fan is started unless the air is dry enough, and enough cooler than its grain.
3. No fan is started on readings that have expired. A queued start is canceled when its readings expire or stop qualifying.
4. Changing conditions never switch a fan off before it has had its minimum run time.
5. A fan that should run gets its turn, and one that shouldn't is switched off, whatever is wrong with another bin.
6. When I stop the worker, it switches the fans off, or tells me that some may still be running.
