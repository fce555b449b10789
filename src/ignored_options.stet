// The query options that the inventory asks to have left out of its connection strings.

const name_characters =
  ascii_set_where(c => c is 'a'..='z' | 'A'..='Z' | '0'..='9' | '_' | '-' | '.')

pub type OptionName = Text
  where not it.is_empty() and it.bytes.all(c => name_characters.has(c)),
    "must be one or more ASCII letters, digits, underscores, hyphens or dots"
