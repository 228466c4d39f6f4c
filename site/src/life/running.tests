// Runs time on for a test, on one prairie or on both.
import ./calendar { Date, Phase, ticks_per_second, year_ticks }
import ./world { World }
import ./worlds { Worlds }

pub trait Running {
  tick(edit self)
  now(self) -> Date
}

pub World is Running {
  fn tick(edit self) { @step() }
  fn now(self) -> Date { @date }
}

pub Worlds is Running {
  fn tick(edit self) { @step() }
  fn now(self) -> Date { @own.date }
}

pub fn run_for<T: Running>(edit prairie: T, seconds: Int) {
  for _ in 0..seconds * ticks_per_second { prairie.tick() }
}

// A new prairie's first spring is already under way, so running to its start does nothing.
pub fn run_to<T: Running>(edit prairie: T, date: Date) {
  while prairie.now().ticks < date.ticks { prairie.tick() }
}

pub fn run_until<T: Running>(edit prairie: T, is_due: fn(T) -> Bool) {
  while not is_due(prairie) { prairie.tick() }
}

pub fn at_second(second: Int, year: Int = 1) -> Date {
  Date { ticks: (year - 1) * year_ticks + second * ticks_per_second }
}

pub fn start_of(phase: Phase, year: Int = 1) -> Date { at_second(phase.starts_at, year: year) }
pub fn last_tick_of(year: Int) -> Date { Date { ticks: year * year_ticks - 1 } }
