// Scenes that several files of tests start from.
import ./annals { Annals, Entry }
import ./worlds { Worlds }

// The favorite of each spring that had one.
pub fn entries(annals: Annals) -> List<Entry> {
  annals.springs.filter_map(spring => spring.favorite)
}

// The first prairie, with decoys round its underdog from the first moment.
pub fn with_ike_backed() -> Worlds {
  var worlds = Worlds(1)
  worlds.meddle(:back(worlds.own.underdog()))
  worlds
}
