// The code knows rules by their positions, and the claims know them by name. This translates.

part of instead

proof fn Rulebook.ties_by_name(
  self,
  tied: [Size],
  is_used: [Bool],
  trail: [Step<K, T>],
  events: [Event<K, T>],
) {
  require is_used.size == @rules.size
  require every at in 0..@rules.size { is_used[at] == has_applied(trail, @rules.key_at(at)) }
  require @are_next(tied, is_used, events)

  claim every at in tied { @may_go_next(@rules.key_at(at), trail, events) }
  claim every at in 0..@rules.size {
    if @may_go_next(@rules.key_at(at), trail, events) { tied.has(at) }
  }

  claim if tied.is_empty() {
    every name, _ in @rules { not @is_ready(name, trail, events) }
  }

  claim if tied.size == 1 { not @has_rival(@rules.key_at(tied[0]), trail, events) }
  claim if tied.size > 1 {
    every name, _ in @rules { @has_rival(name, trail, events) }
  }

  // The two ways of saying that a rule could apply agree.
  prove every at in 0..@rules.size {
    @is_able(at, is_used, events) == @is_ready(@rules.key_at(at), trail, events)
  }

  // The first of them keeps out every rule in a higher tier.
  if tied.size > 0 { prove @may_go_next(@rules.key_at(tied[0]), trail, events) }
}
