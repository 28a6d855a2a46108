// A list of pulses that are crossed off by name.
//
// It only keeps counts by name, so that a long log doesn't search a long list again and again.
import ./day { Pulse }

pub type Checklist { pulses: [Pulse], listed: Map<Text, Int>, crossed: Map<Text, Int> }

pub spec fn has_named(pulses: [Pulse], name: Str) -> Bool {
  any pulse in pulses { pulse.name == name }
}

pub spec fn without_first(pulses: [Pulse], name: Str) -> [Pulse] {
  if pulses.find_where(pulse => pulse.name == name) is some(at) {
    pulses.without(at)
  } else {
    pulses
  }
}

pub fn Checklist.new(pulses: [Pulse]) -> Checklist {
  var listed = Map<Text, Int>()
  for pulse in pulses { listed.increment(pulse.name) }
  Checklist { pulses, listed, crossed: Map() }
}

// Crosses off the first remaining pulse with this name. Returns false if there's none.
pub fn Checklist.cross_off(edit self, name: Str) -> Bool {
  if tally(@crossed, name) == tally(@listed, name) { return false }
  @crossed.increment(name)
  true
}

// Returns the pulses that haven't been crossed off, in their order.
pub fn Checklist.remaining(self) -> List<Pulse> {
  var kept = List<Pulse>(), skipped = Map<Text, Int>()
  for pulse in @pulses {
    if tally(skipped, pulse.name) < tally(@crossed, pulse.name) {
      skipped.increment(pulse.name)
    } else {
      kept.push(pulse)
    }
  }

  kept
}

fn tally(counts: Map<Text, Int>, name: Str) -> Int { counts.get(name) else 0 }
