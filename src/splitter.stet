// Splits a connection string with Python's urllib.parse. splitter.py answers the port.
//
// The user, the password, the database's name and the values of the options that weren't asked for
// never come back.
import glue

// An entry in the list of hosts. A part that wasn't written is empty.
pub data Entry { host: Text, port: Text }
pub data QueryOption { name: Text, value: Text }

// The scheme and the options' names are in lower case.
pub data Parts {
  scheme: Text,
  entries: List<Entry>,
  options: List<QueryOption>,
  other_option_names: List<Text>,
}

// Why a string wasn't split. No case holds any of its text.
pub type SplitError = not_a_url | unescaped | malformed

port Splitter {
  split(url: Str, option_names: [Text]) readonly -> Parts fails SplitError | glue.LibraryError
}

pub fn split(url: Str, option_names: [Text]) -> Parts {
  // Any other exception is a bug in splitter.py. Its message may quote the URL, so it's dropped.
  Splitter.split(url, option_names) catch glue.LibraryError(_) { panic("splitter.py failed") }
}
