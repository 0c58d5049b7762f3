// A poll that's asked for at `asked` and takes two seconds.
fn poll(asked: Duration, shown: Duration) -> ServiceClock {
  began = MonotonicTime.distant_past() + asked
  ServiceClock { shown: Moment.epoch() + shown, asked: began, received: began + 2s }
}

test "a pause is noticed once the service's clock has surely gained more than five seconds" {
  earlier = poll(asked: 0s, shown: 0s)
  expect not poll(asked: 60s, shown: 67s).has_jumped_since(earlier)
  expect poll(asked: 60s, shown: 67s + 1ms).has_jumped_since(earlier)
}
