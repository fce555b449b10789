// The query options that the inventory asks to have left out of its connection strings.
//
// A driver still obeys them, so none can be one that's known to choose the server.
import ./drivers

const name_characters =
  ascii_set_where(c => c is 'a'..='z' | 'A'..='Z' | '0'..='9' | '_' | '-' | '.' | '[' | ']')

pub type OptionName = Text
  where not it.is_empty() and it.bytes.all(c => name_characters.has(c)),
    "must be one or more ASCII letters, digits, underscores, hyphens, dots or square brackets",
    not drivers.chooses_server(it.lower_ascii()),
    "that option chooses the server, so it can't be ignored"

pub type IgnoredOptions {
  // They're in lower case.
  pub readonly names: Set<Text>,
}
  claim every name in @names { not drivers.chooses_server(name) }

pub fn IgnoredOptions.new(listed: [OptionName]) -> IgnoredOptions {
  IgnoredOptions { names: Set.of(listed.map(name => name.lower_ascii())) }
}
