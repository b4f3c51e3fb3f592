// Reads the campaign's own contact file.
import ./campaign { Contact, ContactIndex }
import ./phone
import ./sheet { BadLine, BadRow }

pub const header = "id,first_name,last_name,phone,language"

// `ids` has each contact's id as the file gives it, at the contact's index.
pub data ContactFile { contacts: List<Contact>, ids: List<Text> }

pub data BadContacts { lines: List<BadLine> }

pub fn read(file: [u8]) -> ContactFile {
  var contacts = List<Contact>(), ids = Set<Text>()
  lines = sheet.read(file, header, cells => {
    [id, first_name, last_name, spelling, language] = cells else panic("there are five columns")
    var reasons = List<Text>()

    // A bad row takes its id too, so that a repeat of it is reported in the same run.
    if id.is_empty() {
      reasons.push("the id is empty")
    } else if not ids.add(id) {
      reasons.push("the id \"{id}\" is already used")
    }

    if not phone.is_plain(spelling) {
      reasons.push(
        "the phone \"{spelling}\" has to be ten digits, which may follow a 1, with only spaces and +-.()"
      )
    } else if phone.parse(spelling) is none {
      reasons.push("the phone \"{spelling}\" can't be dialed, as its ten digits begin with 0 or 1")
    }

    if language.is_empty() { reasons.push("the language is empty") }
    if not reasons.is_empty() { fail BadRow { reason: reasons.join("; ") } }
    contacts.push(Contact {
      index: contacts.size,
      first_name,
      last_name,
      phone: spelling,
      language,
    })
  })

  if not lines.is_empty() { fail BadContacts { lines } }
  ContactFile { contacts, ids: ids.keys() }
}
