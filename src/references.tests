test "the same title in another year, or by another author, is another work" {
  report = Reference { title: "Annual Report", authors: ["WHO"], year: 2019 }
  other = each(
    Reference { ..report, year: 2020 },
    Reference { ..report, year: none },
    Reference { ..report, authors: ["UNICEF"] },
  )

  expect report.name_key() != other.name_key()
}

test "any title and author have keys" (title: Title, author: Author) {
  reference = Reference { title, authors: [author] }
  expect reference.title_key() is some(key) and not key.is_empty()
  expect reference.name_key() is not none
}
