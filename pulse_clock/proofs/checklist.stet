// Shows that counting by name crosses off the same pulses as searching the list would.
part of checklist

spec fn count_named(pulses: [Pulse], name: Str) -> Int { pulses.count(pulse => pulse.name == name) }

spec fn all_named(pulses: [Pulse], name: Str) -> [Pulse] {
  pulses.filter(pulse => pulse.name == name)
}

spec fn group(groups: Map<Text, List<read Pulse>>, name: Str) -> [Pulse] {
  groups.get(name) else []
}

spec fn without_each(pulses: [Pulse], names: [Text]) -> [Pulse] {
  name = names.last() else return pulses
  without_first(without_each(pulses, names[..names.size - 1]), name)
}

proof fn count_left(pulses: [Pulse], names: [Text], name: Text) {
  claim count_named(without_each(pulses, names), name)
    == max(count_named(pulses, name) - names.count_of(name), 0)

  if names.size > 0 { count_left(pulses, names[..names.size - 1], name) }
}

proof fn named_left(pulses: [Pulse], names: [Text], name: Text) {
  require names.count_of(name) <= count_named(pulses, name)
  claim identical(
    all_named(without_each(pulses, names), name),
    all_named(pulses, name)[names.count_of(name)..],
  )

  if names.size > 0 { named_left(pulses, names[..names.size - 1], name) }
}

proof fn one_more_listed(pulses: [Pulse], pulse: Pulse, names: [Text]) {
  claim if count_named(pulses, pulse.name) < names.count_of(pulse.name) {
    identical(without_each(pulses + [pulse], names), without_each(pulses, names))
  } else {
    identical(without_each(pulses + [pulse], names), without_each(pulses, names) + [pulse])
  }

  if names.size > 0 {
    one_more_listed(pulses, pulse, names[..names.size - 1])
    count_left(pulses, names[..names.size - 1], pulse.name)
  }
}
