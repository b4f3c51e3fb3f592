import ./helpers { at, kim, luis, omar, rosa, rosa_again, street, tom }

test "a household's history has its members' entries in order, and nobody else's" {
  var history = History(street())
  for contact in [tom, kim, rosa, omar, tom] {
    history.add(Entry { at: at(0), contact, event: :wrote_in })
  }

  household = history.household_of(each(rosa, luis, tom))
  expect household.members == [rosa, luis, tom]
  expect household.entries.map(entry => entry.contact) == [tom, rosa, tom]
}

test "merges join households, even through a record that's gone" {
  var history = History(street())
  history.add(Entry { at: at(0), contact: rosa_again, event: :merged_into(rosa) })
  expect history.household_of(each(tom, kim)).members == [rosa, luis, tom, kim, rosa_again]
  history.add(Entry { at: at(0), contact: kim, event: :merged_into(omar) })
  expect history.household_of(omar).members.size == 6
}

test "a merge keeps both households' entries in order, whichever is larger" {
  var history = History(street())
  for contact in [omar, tom, omar, luis] {
    history.add(Entry { at: at(0), contact, event: :wrote_in })
  }

  (dropped, kept) = each((omar, rosa), (rosa, omar))
  history.add(Entry { at: at(0), contact: dropped, event: :merged_into(kept) })
  household = history.household_of(each(tom, omar))
  expect household.members == [rosa, luis, tom, omar]
  expect household.entries.map(entry => entry.contact) == [omar, tom, omar, luis, dropped]
}
