// A year passes like a single day. Spring is one long dawn, summer is noon, autumn is dusk and
// winter is night.

pub const ticks_per_second = 60
pub const tick_seconds: F32 = 1.0 / 60.0
pub const year_seconds = 88
pub const year_ticks = year_seconds * ticks_per_second

pub table Phase | starts_at: Int | title: Str {
  spring        | 0              | "Spring dawn"
  summer        | 62             | "Summer"
  autumn        | 72             | "Autumn"
  winter        | 78             | "Winter"
}

pub data Date { ticks: Int = 0 }

pub fn Date.year(self) -> Int { @ticks / year_ticks + 1 }

// How many seconds of this year have passed.
pub fn Date.second(self) -> F32 { F32(@ticks % year_ticks) / F32(ticks_per_second) }

pub fn Date.phase(self) -> Phase {
  Phase.all.last_where(phase => F32(phase.starts_at) <= @second()) else :spring
}

pub fn Date.is_start_of(self, phase: Phase) -> Bool {
  @ticks % year_ticks == phase.starts_at * ticks_per_second
}
