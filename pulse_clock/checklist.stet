// A list of pulses that are crossed off by name.
//
// It groups them by name, so that a long log doesn't search a long list again and again.
part proofs/checklist

import ./day { Pulse }

pub type Checklist {
  pulses: [Pulse],
  listed: Map<Text, List<read Pulse>>,
  crossed: Map<Text, Int>,
  names: ProofOnly<List<Text>>,  // those that were crossed off, in order
}
  claim every name: Text { identical(group(@listed, name), all_named(@pulses, name)) }
  claim every name: Text {
    tally(@crossed, name) == @names.count_of(name) <= count_named(@pulses, name)
  }

pub spec fn Checklist.left(self) -> [Pulse] { without_each(@pulses, @names) }

pub spec fn has_named(pulses: [Pulse], name: Str) -> Bool {
  any pulse in pulses { pulse.name == name }
}

pub spec fn first_named(pulses: [Pulse], name: Str) -> Pulse? {
  pulses.first_where(pulse => pulse.name == name)
}

pub spec fn without_first(pulses: [Pulse], name: Str) -> [Pulse] {
  if pulses.find_where(pulse => pulse.name == name) is some(at) {
    pulses.without(at)
  } else {
    pulses
  }
}

pub fn Checklist.new(pulses: [Pulse]) -> Checklist {
  claim identical(result.left(), pulses)

  var listed = Map<Text, List<read Pulse>>()
  for at, pulse in pulses {
    invariant every name: Text {
      identical(group(listed, name), all_named(pulses[..at], name))
    }

    listed.get_or_insert(pulse.name, []).push(pulse)
  }

  Checklist { pulses, listed, crossed: Map(), names: proof_only([]) }
}

// Crosses off the first remaining pulse with this name, if there is one, and returns it.
pub fn Checklist.cross_off(edit self, name: Str) -> Pulse? {
  claim never panics
  claim identical(result, first_named((old self).left(), name))
  claim identical(@left(), without_first((old self).left(), name))

  proof named_left(@pulses, @names, name)
  pulse = try (try @listed.get(name)).get(tally(@crossed, name))
  @crossed.increment(name)
  @names = proof_only(@names + [name])
  pulse
}

// Returns the pulses that haven't been crossed off, in their order.
pub fn Checklist.remaining(self) -> List<Pulse> {
  claim never panics
  claim identical(result, @left())

  var kept = List<Pulse>(), skipped = Map<Text, Int>()
  for at, pulse in @pulses {
    invariant identical(kept, without_each(@pulses[..at], @names))
    invariant every name: Text {
      tally(skipped, name) == min(count_named(@pulses[..at], name), @names.count_of(name))
    }

    proof one_more_listed(@pulses[..at], pulse, @names)
    if tally(skipped, pulse.name) < tally(@crossed, pulse.name) {
      skipped.increment(pulse.name)
    } else {
      kept.push(pulse)
    }
  }

  kept
}

fn tally(counts: Map<Text, Int>, name: Str) -> Int { counts.get(name) else 0 }
