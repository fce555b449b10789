// Keeps a connection string's text from the code that reads the inventory, so that no refusal can
// quote it.
import ./ignored_options { IgnoredOptions }
import ./targets { Target }

pub type ConnectionString { url: Text }

pub ConnectionString is Shown, FromText {
  misfit = "must be a string"

  fn text(self) -> Text { "a connection string" }

  fn read(text: Str) -> ConnectionString? { ConnectionString { url: text } }
}

pub fn ConnectionString.target(self, ignored: IgnoredOptions) -> Target {
  targets.parse(@url, ignored)
}

expect ConnectionString.read("postgres://u:hunter2@db")?.text() == "a connection string"
