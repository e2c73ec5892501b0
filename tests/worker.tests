// One accumulator of each kind, so that a test can make the same calls on all three.
import decay { Average, HalfLife, Ranked, Rate, Scores }
import ./helpers { Song }
import ./model { Event }

pub data Worker { average: Average, rate: Rate, scores: Scores<Int> }

pub fn Worker.new(half_life: HalfLife) -> Worker {
  Worker { average: Average(half_life), rate: Rate(half_life), scores: Scores<Int>.new(half_life) }
}

pub fn Worker.add(edit self, song: Song, event: Event) {
  @average.add(event.time, event.value)
  @rate.add(event.time, event.value)
  @scores.add(song, event.time, event.value)
}

pub fn Worker.take_in(edit self, other: Worker) {
  @average.take_in(other.average)
  @rate.take_in(other.rate)
  @scores.take_in(other.scores)
}

pub fn Worker.restarted(self) -> Worker {
  Worker {
    average: Average.restore(@average.save()),
    rate: Rate.restore(@rate.save()),
    scores: Scores<Int>.restore(@scores.save()),
  }
}

pub fn busy_worker() -> Worker {
  var worker = Worker(1h)
  for song in 0..3 {
    worker.add(song, Event { time: model.at(1000 * song), value: F64(song) - 0.3 })
  }

  worker
}

pub type Call =
  | add(Song, Event)
  | add_near(Song, model.Nearby)
  | take_in_one(Song, model.Nearby)
  | double(u8)
  | remove(Song)
  | discard_faded(u8)
  | discard_after(model.Nearby)

pub fn Worker.make(edit self, calls: [Call]) {
  origin = model.at(0)
  half_life = @rate.half_life
  for call in calls {
    match call {
      :add(song, event) => if event.value.is_finite() { @add(song, event) }
      :add_near(song, nearby) => @add(song, nearby.event(origin, half_life))
      :take_in_one(song, nearby) => {
        var other = Worker(half_life)
        other.add(song, nearby.event(origin, half_life))
        @take_in(other)
      }
      :double(times) => for _ in 0..times { @take_in(self) }
      :remove(song) => { @scores.remove(song) }
      :discard_faded(limit) => {
        @scores.discard_faded(@scores.latest else origin, F64(limit))
      }
      :discard_after(nearby) => { @scores.discard_after(nearby.event(origin, half_life).time) }
    }
  }
}

// The floats are kept as their bits, so that `==` sees every digit and the sign of a zero.
pub data Answers {
  half_lives: List<Duration>,
  times: List<Moment?>,
  keys: List<Int>,
  bits: List<u64?>,
}

pub fn Worker.answers(self) -> Answers {
  top: List<Ranked<Int>> = @scores.top(@scores.key_count())
  numbers: List<F64?> = [
    @average.value(),
    @average.weight(),
    @rate.per_second(),
    @rate.corrected_per_second(),
  ]
  Answers {
    half_lives: [@average.half_life, @rate.half_life, @scores.half_life],
    times: [@average.latest, @rate.latest, @scores.latest],
    keys: top.map(row => row.key),
    bits: (numbers + top.map(row => some(row.score))).map(number => number?.bits()),
  }
}
