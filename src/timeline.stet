// The days on which the desk has saved something, in the order that it did. They show that a stored
// weight's last day has passed, even if the clock has been set back since.
import time { Date }

pub type Timeline {
  // A run of changes on one day is listed once.
  days: List<Date> = [],
  // Where in `days` each truck was last weighed empty.
  weighed_at: Map<Text, Size> = Map(),
}
  claim every _, at in @weighed_at { at < @days.size }

pub fn Timeline.new() -> Timeline { Timeline {} }

// Whether anything dated after this day has been saved since the truck was last weighed empty.
pub fn Timeline.has_passed(self, day: Date, truck: Str) -> Bool {
  since = @weighed_at.get(truck) else 0
  @days[since..].any(saved => saved > day)
}

// Records a change that's saved today, and the truck that it weighed empty, if there's one.
pub fn Timeline.add(edit self, today: Date, weighed: Str?) {
  claim every truck: Text {
    every day: Date {
      @has_passed(day, truck)
        == (today > day or ((old self).has_passed(day, truck) and weighed != truck))
    }
  }

  if @days.last() != today { @days.push(today) }
  if weighed is some(truck) { @weighed_at[truck] = @days.size - 1 }
}
