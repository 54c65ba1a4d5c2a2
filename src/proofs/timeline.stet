part of timeline

proof fn one_more_follows(events: [Event], event: Event, pushed: [Pushed]) {
  require promises.each_may_follow(events, pushed) and promises.may_follow(events, event, pushed)
  claim promises.each_may_follow(events + [event], pushed)
  claim every device: DeviceId {
    promises.last_placed(events + [event], device)
      == if event is :samples(samples) and samples.batch.device == device {
        samples
      } else {
        promises.last_placed(events, device)
      }
  }

  prove every at in 0..=events.size { (events + [event])[..at] == events[..at] }
  prove (events + [event])[..events.size] == events
}
