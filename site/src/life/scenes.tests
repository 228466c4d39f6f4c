// Scenes that several files of tests start from.
import ./worlds { Worlds }

// The first prairie, with decoys round its underdog from the first moment.
pub fn with_ike_backed() -> Worlds {
  var worlds = Worlds(1)
  worlds.meddle(:back(worlds.own.underdog()))
  worlds
}
