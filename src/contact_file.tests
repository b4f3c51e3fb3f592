test "contacts are numbered in the file's order, and keep their own ids and spellings" {
  expect read("{header}\nV9,,,+1 (202) 555.0100,Somali\nv9,Tom,\"Lee, Jr.\",2025550101,English\n")
    == ContactFile {
      contacts: [
        Contact {
          index: 0,
          first_name: "",
          last_name: "",
          phone: "+1 (202) 555.0100",
          language: "Somali",
        },
        Contact {
          index: 1,
          first_name: "Tom",
          last_name: "Lee, Jr.",
          phone: "2025550101",
          language: "English",
        },
      ],
      ids: ["V9", "v9"],
    }
}

expect read(header) == ContactFile { contacts: [], ids: [] }

test "every bad contact is reported, with all that's wrong with it" {
  file = """
    {header}
    V1,Rosa,Diaz,202-555-0100,
    V1,Luis,Diaz,202-555-0100,English
    V3,Tom,Lee,555-0100 x123,English
    V4,Kim,Park,202-555-0101,English
    V5,Omar,Ali
    ,Mai,Tran,202-555-0102,
    """

  expect read(file) fails BadContacts {
    lines: [
      BadLine { line: 2, reason: "the language is empty" },
      BadLine { line: 3, reason: `the id "V1" is already used` },
      BadLine {
        line: 4,
        reason: `the phone "555-0100 x123" has to be ten digits, which may follow a 1, with only spaces and +-.()`,
      },
      BadLine { line: 6, reason: "expected 5 cells, but found 3" },
      BadLine { line: 7, reason: "the id is empty; the language is empty" },
    ],
  }
}
