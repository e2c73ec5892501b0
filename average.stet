part of decay

// A weighted average, in which a value's weight starts at 1 and halves with every half-life.
pub type Average {
  pub readonly half_life: HalfLife,
  pub readonly latest: Moment? = none,  // The time of the latest event, if there has been one.
  weighted_values: Sum = Sum(),
  weights: Sum = Sum(),
  lowest: F64 = F64.infinity(),
  highest: F64 = -F64.infinity(),
}
  claim if @latest is none { @weighted_values.is_new() and @weights.is_new() }
  claim if @latest is none {
    @lowest == F64.infinity() and @highest == -F64.infinity()
  } else {
    @lowest.is_finite() and @highest.is_finite() and @lowest <= @highest
  }

Average is Bytes

pub fn Average.new(half_life: HalfLife) -> Average {
  claim result.latest is none and result.half_life == half_life

  Average { half_life }
}

// Records a value that was seen at a time, which may be before the latest event's.
pub fn Average.add(edit self, time: Moment, value: F64) fails NotFinite {
  claim fails == not value.is_finite()
  claim if fails { identical(self, old self) }
  claim if succeeds { is_latest(@latest, old @latest, time) }
  claim if succeeds {
    @lowest == min(old @lowest, value) and @highest == max(old @highest, value)
  }

  claim if succeeds {
    identical(@weighted_values, (old @weighted_values).plus(Position(time, @half_life), value))
      and identical(@weights, (old @weights).plus(Position(time, @half_life), 1.0))
  }

  claim @half_life == old @half_life
  claim never allocates

  amount = finite(value)
  position = Position(time, @half_life)
  @weighted_values.add(position, amount)
  @weights.add(position, 1.0)
  @lowest = min(@lowest, value)
  @highest = max(@highest, value)
  @latest = later_of(@latest, time)
}

// Counts all of another average's values too, even if they have been taken in before.
pub fn Average.take_in(edit self, other: Average) fails HalfLivesDiffer {
  claim fails == (old @half_life != other.half_life)
  claim if fails or other.latest is none { identical(self, old self) }
  claim if succeeds and old @latest is none { identical(self, other) }
  claim if succeeds { is_later_of_both(@latest, old @latest, other.latest) }
  claim if succeeds {
    @lowest == min(old @lowest, other.lowest) and @highest == max(old @highest, other.highest)
  }

  claim if succeeds {
    identical(@weighted_values, (old @weighted_values).pooled(other.weighted_values))
      and identical(@weights, (old @weights).pooled(other.weights))
  }

  claim @half_life == old @half_life
  claim never allocates

  refuse_if_different(@half_life, other.half_life)
  latest = other.latest else return
  @weighted_values.take_in(other.weighted_values)
  @weights.take_in(other.weights)
  @lowest = min(@lowest, other.lowest)
  @highest = max(@highest, other.highest)
  @latest = later_of(@latest, latest)
}

// Returns the average, or none if nothing has been added.
pub fn Average.value(self) -> F64? {
  claim (result is none) == (@latest is none)
  claim if result is some(average) { @lowest <= average <= @highest }

  spec quotient = @weighted_values.divided_by(@weights)
  claim if result is some(average) { average == max(@lowest, min(quotient, @highest)) }

  if @latest is none { return none }

  // The true average is in this range. Rounding could take the quotient just outside it, which
  // would make a steady value wobble, or turn the largest floats into infinity.
  @weighted_values.divided_by(@weights).clamp(@lowest, @highest)
}

// All the weights fade together, so the average stays the same until there's another event.
// `weight_at` tells how stale it has become.
pub fn Average.value_at(self, time: Moment) -> F64? fails TooEarly {
  claim fails == is_early(time, @latest)
  claim if succeeds { identical(result, @value()) }

  refuse_if_early(time, @latest)
  @value()
}

// Returns the total weight, which is how many fresh values the average is worth.
pub fn Average.weight(self) -> F64 {
  claim not result.is_nan()
  claim result == if @latest is some(last) { @weight_at(last) } else { 0.0 }

  latest = @latest else return 0.0
  @weights.value(Position(latest, @half_life))
}

pub fn Average.weight_at(self, time: Moment) -> F64 fails TooEarly {
  claim fails == is_early(time, @latest)
  claim if succeeds { not result.is_nan() }
  claim if succeeds { result == @weights.value(Position(time, @half_life)) }

  refuse_if_early(time, @latest)
  @weights.value(Position(time, @half_life))
}

// Returns bytes from which `Average.restore` makes this very average again.
pub fn Average.save(self) -> List<u8> {
  claim if not @weights.is_negative() { identical(Average.restore(result), self) }

  envelope.wrap(:average, bytes.encode(self))
}

pub fn Average.restore(saved: [u8]) -> Average fails BadSave {
  claim if succeeds { envelope.is_wrapped(saved, :average) }
  claim never panics

  average = decoded<Average>(envelope.unwrap(:average, saved).body)
  if average.weights.is_negative() { fail BadSave.wrong_contents }
  average
}
