fn town_of(seed: Int, households: HouseholdCount) -> Town {
  var rng = random.new(seed)
  Town.invent(edit rng, households)
}

test "a seed always gives the same town" (seed: Int) {
  expect town_of(seed, 20) == town_of(seed, 20)
}

test "records are numbered in order, and each duplicate is of one person" (seed: Int) {
  town = town_of(seed, 20)
  for position, contact in town.contacts { expect contact.index == position }
  for duplicate in town.duplicates {
    (kept, dropped) = (town.contacts[duplicate.kept], town.contacts[duplicate.dropped])
    expect kept.index != dropped.index
    expect Contact { ..dropped, index: kept.index, phone: kept.phone } == kept
  }
}

test "the last household's second number is still a whole number" {
  var rng = random.new(1)
  phone = spell(edit rng, 2 * second_numbers_start - 1)
  expect Int(Contact { ..town_of(1, 1).contacts[0], phone }.number()) == 5_559_999_999
}

test "no two volunteers have the same name" {
  expect Set.of(List.filled_by(100, position => volunteer(position).name)).size == 100
}
