// How fast a run widens, and how much it tolerates.

pub type WaveSize = Int where it >= 1
pub type Growth = Int where it >= 2

pub data Policy {
  first_wave: WaveSize = 3,
  growth: Growth = 2,
  max_wave: WaveSize? = none,
  max_failures: Limit = :count(0),
  max_unfamiliar: Limit = :count(0),
}

// What may be given again when a run is resumed.
pub data NewLimits {
  max_wave: WaveSize? = none,
  max_failures: Limit? = none,
  max_unfamiliar: Limit? = none,
}

pub fn Policy.with_limits(self, limits: NewLimits) -> Policy {
  Policy {
    ..self,
    max_wave: limits.max_wave else @max_wave,
    max_failures: limits.max_failures else @max_failures,
    max_unfamiliar: limits.max_unfamiliar else @max_unfamiliar,
  }
}

// Returns the size of the wave that follows one of `previous` targets, which is 0 at the start.
pub fn Policy.wave_size(self, previous: Size, remaining: Size) -> Size {
  spec wanted = if previous == 0 { @first_wave } else { previous * @growth }
  claim result == min(min(wanted, @max_wave else wanted), remaining)

  wanted_size = if previous == 0 { i128(@first_wave) } else { i128(previous) * i128(@growth) }
  room = min(@max_wave else remaining, remaining)
  Int(min(wanted_size, i128(room)))
}

// A number of targets, or a share of those that have run.
pub type Limit = count(Size) | percent(Percent)
pub type Percent = Int where 0 <= it <= 100

// Whether `count` of the `judged` targets is more than this limit allows.
pub fn Limit.is_passed(self, count: Size, judged: Size) -> Bool {
  claim match self {
    :count(most) => result == (count > most)
    :percent(share) => result == (count * 100 > share * judged)
  }

  match self {
    :count(most) => count > most
    :percent(share) => count > share * judged / 100
  }
}

pub Limit is Shown {
  fn text(self) -> Text {
    match self {
      :count(most) => "{most}"
      :percent(share) => "{share}%"
    }
  }
}

pub Limit is FromText {
  misfit = "must be a number of targets, such as 3, or a share, such as 10%"

  fn read(text: Str) -> Limit? {
    if text.strip_suffix("%") is some(share) { return :percent(try Percent.of(try share.to_int())) }
    :count(try Size.of(try text.to_int()))
  }
}
