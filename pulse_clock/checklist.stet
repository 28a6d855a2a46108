// A list of pulses that are crossed off by name.
//
// It only keeps counts by name, so that a long log doesn't search a long list again and again.
part proofs/checklist

import ./day { Pulse }

pub type Checklist {
  pulses: [Pulse],
  listed: Map<Text, Int>,
  crossed: Map<Text, Int>,
  names: ProofOnly<List<Text>>,  // those that were crossed off, in order
}
  claim every name: Text { tally(@listed, name) == count_named(@pulses, name) }
  claim every name: Text {
    tally(@crossed, name) == @names.count_of(name) <= tally(@listed, name)
  }

pub spec fn Checklist.left(self) -> [Pulse] { without_each(@pulses, @names) }

pub spec fn has_named(pulses: [Pulse], name: Str) -> Bool {
  any pulse in pulses { pulse.name == name }
}

pub spec fn without_first(pulses: [Pulse], name: Str) -> [Pulse] {
  if pulses.find_where(pulse => pulse.name == name) is some(at) {
    pulses.without(at)
  } else {
    pulses
  }
}

pub fn Checklist.new(pulses: [Pulse]) -> Checklist {
  claim identical(result.left(), pulses)

  var listed = Map<Text, Int>()
  for at, pulse in pulses {
    invariant every name: Text { tally(listed, name) == count_named(pulses[..at], name) }

    listed.increment(pulse.name)
  }

  Checklist { pulses, listed, crossed: Map(), names: proof_only([]) }
}

// Crosses off the first remaining pulse with this name. Returns false if there's none.
pub fn Checklist.cross_off(edit self, name: Str) -> Bool {
  claim never panics
  claim result == has_named((old self).left(), name)
  claim identical(@left(), without_first((old self).left(), name))

  proof count_left(@pulses, @names, name)
  if tally(@crossed, name) == tally(@listed, name) { return false }
  @crossed.increment(name)
  @names = proof_only(@names + [name])
  true
}

// Returns the pulses that haven't been crossed off, in their order.
pub fn Checklist.remaining(self) -> List<Pulse> {
  claim never panics
  claim identical(result, @left())

  var kept = List<Pulse>(), skipped = Map<Text, Int>()
  for at, pulse in @pulses {
    invariant identical(kept, without_each(@pulses[..at], @names))
    invariant every name: Text {
      tally(skipped, name) == min(count_named(@pulses[..at], name), @names.count_of(name))
    }

    proof one_more_listed(@pulses[..at], pulse, @names)
    if tally(skipped, pulse.name) < tally(@crossed, pulse.name) {
      skipped.increment(pulse.name)
    } else {
      kept.push(pulse)
    }
  }

  kept
}

fn tally(counts: Map<Text, Int>, name: Str) -> Int { counts.get(name) else 0 }
