// Lemmas about one entry of the table, for the claims in src/hiding.stet.

part of networks

proof fn stays_reciprocal(now: Network, was: Network, junction: Text) {
  require was.is_reciprocal(), now.is_without(junction, was)
  claim now.is_reciprocal()

  prove every a: Text, b: Text { now.entry(a, b) == now.entry(b, a) } by {
    factor = was.entry(junction, junction).negated().inverted()
    numbers.times_associates(was.entry(a, junction), factor, was.entry(junction, b))
  }
}
