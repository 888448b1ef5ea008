// Why junctions can be hidden before or after a `join`, a `merge` or a `hold`.

part of networks

// Whether `joined` is what `join` says that it makes of two networks.
internal spec fn is_join(joined: Network, a: Network, b: Network) -> Bool {
  every name: Text { joined.has(name) == (a.has(name) or b.has(name)) }
    and every name: Text, levels: Amounts {
      joined.flow_at(name, levels) == a.flow_at(name, levels).plus(b.flow_at(name, levels))
    }
    and every gauge: Text {
      joined.has_gauge(gauge) == (a.has_gauge(gauge) or b.has_gauge(gauge))
    }
    and every gauge: Text, levels: Amounts {
      joined.reading(gauge, levels)
        == if a.has_gauge(gauge) { a.reading(gauge, levels) } else { b.reading(gauge, levels) }
    }
}

internal proof fn joining_keeps_reduction(
  reduced: Network,
  whole: Network,
  other: Network,
  now: Network,
  was: Network,
) {
  require reduced.is_reduction_of(whole), is_join(now, reduced, other), is_join(was, whole, other)
  require every name: Text {
    if other.has(name) and whole.has(name) { reduced.has(name) }
  }

  claim now.is_reduction_of(was)

  prove every levels: Amounts {
    any inner: Amounts { now.settles(was, levels, inner) }
  } by {
    prove every inner: Amounts {
      if reduced.settles(whole, levels, inner) { now.settles(was, levels, inner) }
    }
  }

  prove every inner: Amounts {
    if now.is_at_rest(was, inner) {
      every name: Text { now.flow_at(name, inner) == was.flow_at(name, inner) }
        and now.reads_like(was, inner)
    }
  } by {
    if now.is_at_rest(was, inner) { prove reduced.is_at_rest(whole, inner) }
  }
}

// What a terminal is wired to: another terminal by `merge`, or a fixed level by `hold`.
internal spec type Wire = to_terminal(Label) | to_level(Number)

spec fn Wire.level(self, levels: Amounts) -> Number {
  match self {
    :to_terminal(into) => levels.at(into.text)
    :to_level(level) => level
  }
}

spec fn Wire.leads_to(self, name: Text) -> Bool { self is :to_terminal(into) and into.text == name }

// Whether `now` is what `merge` or `hold` says that it makes of a network.
spec fn is_wired(now: Network, was: Network, name: Text, wire: Wire) -> Bool {
  every row: Text { now.has(row) == (was.has(row) and row != name) }
    and now.has_gauges_of(was)
    and every levels: Amounts {
      if levels.at(name) == wire.level(levels) { now.reads_like(was, levels) }
    }
    and every row: Text, levels: Amounts {
      if row != name and levels.at(name) == wire.level(levels) {
        moved = if wire.leads_to(row) { was.flow_at(name, levels) } else { zero() }
        now.flow_at(row, levels) == was.flow_at(row, levels).plus(moved)
      }
    }
}

// The same levels, but for one.
spec fn with_level(levels: Amounts, name: Label, level: Number) -> Amounts {
  opaque

  claim every other: Text {
    result.at(other) == if other == name.text { level } else { levels.at(other) }
  }

  levels.without(name.text).adding(name.text, level)
}

internal proof fn wiring_keeps_reduction(
  reduced: Network,
  whole: Network,
  now: Network,
  was: Network,
  name: Label,
  wire: Wire,
) {
  require reduced.is_reduction_of(whole), reduced.has(name.text)
  require if wire is :to_terminal(into) { reduced.has(into.text) and into.text != name.text }
  require is_wired(now, reduced, name.text, wire), is_wired(was, whole, name.text, wire)
  claim now.is_reduction_of(was)

  prove every levels: Amounts {
    any inner: Amounts { now.settles(was, levels, inner) }
  } by {
    wired = with_level(levels, name, wire.level(levels))
    prove every inner: Amounts {
      if reduced.settles(whole, wired, inner) {
        now.settles(was, levels, with_level(inner, name, levels.at(name.text)))
      }
    } by {
      prove now.is_at_rest(was, inner)
      only_terminals_matter(was, inner, with_level(inner, name, levels.at(name.text)))
    }
  }

  prove every inner: Amounts {
    if now.is_at_rest(was, inner) {
      every row: Text { now.flow_at(row, inner) == was.flow_at(row, inner) }
        and now.reads_like(was, inner)
    }
  } by {
    wired = with_level(inner, name, wire.level(inner))
    prove wired.at(name.text) == wire.level(wired)
    only_terminals_matter(was, inner, wired)
    only_terminals_matter(now, inner, wired)
    gauges_read_only_terminals(was, inner, wired)
    gauges_read_only_terminals(now, inner, wired)
    prove reduced.is_at_rest(whole, wired)
    prove every row: Text { reduced.flow_at(row, wired) == whole.flow_at(row, wired) }
    prove reduced.reads_like(whole, wired)
      and now.reads_like(reduced, wired)
      and was.reads_like(whole, wired)
  }
}
