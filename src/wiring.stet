// Renaming terminals, and wiring them to each other or to a fixed level.

part of networks

// Renames terminals, given as (old, new). All change at once, so two can swap their names. It fails
// with `name_taken` if two would end up with one name: to connect them, use `merge`.
pub fn Network.rename(self, changes: [(Text, Text)]) -> Network fails Problem {
  @check_distinct_terminals(changes.map(change => change.0))
  var new_names = Map.of(@flows.keys(), name => (name, name))
  for (name, new_name) in changes { new_names[name] = new_name }

  var flows = Map<Text, Linear>()
  for name, new_name in new_names {
    if flows.has(new_name) { fail :name_taken(new_name) }
    flows[new_name] = @flows[name].renamed(new_names)
  }

  Network { flows }
}

// Connects two terminals with no resistance between them, so that only `into` remains.
pub fn Network.merge(take self, name: Str, into: Str) -> Network fails Problem {
  @check_terminal(name)
  @check_terminal(into)
  if name == into { return self }

  level = Linear.level(into)
  var flow = @remove(name, level)
  flow.substitute(name, level)
  @add_flow(into, flow)
  self
}

// Holds a terminal at a level for good, and hides it. Whatever was connected to it is then
// anchored.
pub fn Network.hold(take self, name: Str, level: Fraction) -> Network fails Problem {
  @check_terminal(name)
  _ = @remove(name, Linear.fixed(level))
  self
}
