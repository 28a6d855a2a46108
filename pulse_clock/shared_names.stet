// Finds the names that a log can't use, because they don't say which pulse was fired.
//
// Main pulses are told apart by their order, but a standby pulse can go before any other, so only
// its name says which it was.
import ./day { Day, Pulse }

// Whether a standby pulse shares this name with a different pulse, on either list.
pub spec fn is_ambiguous(day: Day, name: Str) -> Bool {
  any standby in day.standby {
    standby.name == name and any other in day.pulses + day.standby {
      other.name == name and not standby.is_like(other)
    }
  }
}

pub fn ambiguous_names(day: Day) -> Set<Text> {
  claim every name: Text { result.has(name) == is_ambiguous(day, name) }

  // If every pulse with a name is like one of them, they're all alike, so one of each will do.
  standby_by_name = one_of_each_name(day.standby)
  unlike_names(day.pulses, standby_by_name).union(unlike_names(day.standby, standby_by_name))
}

fn one_of_each_name(pulses: [Pulse]) -> Map<Text, read Pulse> {
  claim every pulse in pulses { result.has(pulse.name) }
  claim every name, kept in result {
    kept.name == name and any pulse in pulses { identical(pulse, kept) }
  }

  var found = Map<Text, read Pulse>()
  for pulse in pulses { found[pulse.name] = pulse }
  found
}

// Returns the names of the pulses that differ from the standby pulse that's kept under their name.
fn unlike_names(pulses: [Pulse], standby_by_name: Map<Text, read Pulse>) -> Set<Text> {
  claim every name: Text {
    result.has(name)
      == (standby_by_name.get(name) is some(standby)
        and any pulse in pulses { pulse.name == name and not standby.is_like(pulse) })
  }

  var names = Set<Text>()
  for pulse in pulses {
    if standby_by_name.get(pulse.name) is some(standby) and not standby.is_like(pulse) {
      names.add(pulse.name)
    }
  }

  names
}
