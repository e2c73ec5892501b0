// Saving and restoring.
import decay { Rate }

const midnight = Moment.from_seconds(1_799_971_200)

fn hour(hours: Int) -> Moment { midnight + 1h * hours }

test "a restored rate goes on where the saved one was" {
  var rate = Rate(1h)
  rate.add(hour(10), 7200.0)
  var restored = Rate.restore(rate.save())
  expect restored.half_life == 1h and restored.latest == hour(10)
  restored.add(hour(11), 3600.0)
  expect restored.per_second().is_near(1.386294, 1e-6)
}
