import deletion { Policy, Registry }

test "a registry has the default policy until another is set" {
  var registry = Registry.new()
  expect registry.policy == Policy { first_wait: 10, longest_wait: 600, limit: 8 }

  least = Policy { first_wait: 1, longest_wait: 1, limit: 1 }
  registry.set_policy(least)
  expect registry.policy == least
}

test "a first wait or limit below 1, or a longest wait below the first, is refused" {
  (first_wait, longest_wait, limit) = each((0, 4, 3), (5, 4, 3), (1, 4, 0))
  var registry = Registry.new()
  expect registry.set_policy(Policy { first_wait, longest_wait, limit }) fails :invalid_policy(_)
  expect registry.policy == Policy {}
}
