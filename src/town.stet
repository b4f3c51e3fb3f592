// Invents a contact file and the volunteers who work through it.
import random { Rng }
import ./campaign { Contact, ContactIndex, Language, Volunteer }

// Area code 555 belongs to nobody. It has ten million numbers, and a household may need two.
const second_numbers_start = 5_000_000
pub type HouseholdCount = Int where 1 <= it <= second_numbers_start

const first_names: List<Text> = [
  "Rosa", "Luis", "Tom", "Kim", "Omar", "Mai", "Ruth", "Ivan", "Nia", "Paul", "Linh", "Sara",
  "Hugo", "Joy", "Minh", "Vera", "Sam", "Ines", "Walt", "Zoe",
]

const last_names: List<Text> = [
  "Diaz", "Lee", "Park", "Ali", "Tran", "Novak", "Reyes", "Okafor", "Shaw", "Pham", "Ortiz",
  "Burke", "Cohen", "Silva", "Young", "Vu", "Marsh",
]

const volunteer_names: List<Text> = ["Ann", "Cruz", "Ben", "Dao", "Eve", "Felix", "Gil", "Hana"]

// Two records of one person.
pub data Duplicate { kept: ContactIndex, dropped: ContactIndex }

pub type Town {
  pub readonly contacts: List<Contact> = [],
  pub readonly spoken: List<Language> = [],  // What each contact really speaks.
  pub readonly duplicates: List<Duplicate> = [],
}

// Housemates are next to each other, as in a voter file, and so is a person's second record.
pub fn Town.invent(edit rng: Rng, households: HouseholdCount) -> Town {
  var town = Town {}
  for number in 0..households {
    first = town.contacts.size
    town.add_household(edit rng, number)
    if rng.chance(0.15) { town.add_duplicate(edit rng, first, number) }
  }

  town
}

fn Town.add_household(edit self, edit rng: Rng, number: Int) {
  family_name = one_of(edit rng, last_names)
  spoken: Language = match rng.below(10) {
    0..=6 => "English"
    7..=8 => "Spanish"
    else => "Vietnamese"
  }

  size = if rng.chance(0.7) { 1 } else { rng.between(2, 3) }
  for first_name in rng.sample(first_names, size) {
    last_name = if rng.chance(0.8) { family_name } else { one_of(edit rng, last_names) }
    language = if rng.chance(0.8) { spoken } else { "English" }
    phone = spell(edit rng, number)
    @contacts.push(Contact { index: @contacts.size, first_name, last_name, phone, language })
    @spoken.push(spoken)
  }
}

// The second record may have the person's own mobile, or the number of the house before theirs.
fn Town.add_duplicate(edit self, edit rng: Rng, original: ContactIndex, number: Int) {
  other_number = match rng.below(4) {
    0 => number
    1 if number > 0 => number - 1
    else => second_numbers_start + number
  }

  index = @contacts.size
  @contacts.push(Contact { ..@contacts[original], index, phone: spell(edit rng, other_number) })
  @spoken.push(@spoken[original])
  (kept, dropped) = if rng.chance(0.5) { (original, index) } else { (index, original) }
  @duplicates.push(Duplicate { kept, dropped })
}

fn spell(edit rng: Rng, number: Int) -> Text {
  local = "{(number / 10_000).zero_pad(3)}-{(number % 10_000).zero_pad(4)}"
  if rng.chance(0.9) { "555-{local}" } else { "(555) {local}" }
}

fn one_of(edit rng: Rng, names: [Text]) -> Text { names[rng.below(names.size)] }

// Everyone speaks English. Of each four, one also speaks Spanish and one Vietnamese.
pub fn volunteer(position: Size) -> Volunteer {
  name = volunteer_names[position % volunteer_names.size]
  round = position / volunteer_names.size
  Volunteer {
    name: if round == 0 { name } else { "{name} {round + 1}" },
    languages: match position % 4 {
      1 => ["English", "Spanish"]
      3 => ["English", "Vietnamese"]
      else => ["English"]
    },
  }
}
