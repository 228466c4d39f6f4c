// Scenes that several files of tests start from.
import ./annals { Annals, Entry }
import ./calendar { Phase }
import ./worlds { Worlds }

pub fn run_until(edit worlds: Worlds, year: Int, phase: Phase) {
  while worlds.own.date.year() < year or worlds.own.date.phase() != phase { worlds.step() }
}

// The favorite of each spring that had one.
pub fn entries(annals: Annals) -> List<Entry> {
  annals.springs.filter_map(spring => spring.favorite)
}

// The first prairie, with decoys round its underdog from the first moment.
pub fn with_ike_backed() -> Worlds {
  var worlds = Worlds(1)
  worlds.meddle(:back(worlds.own.underdog()))
  worlds
}
