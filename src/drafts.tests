// Writes inventories as JSON, for the tests that begin where a user does. These types follow the
// table in README.md, and share nothing with those that the program reads the file into.
import json { Json, RawJson }

// By default, it's a switch from pg-a to pg-b, which is promoted after 30 seconds.
pub data InventoryDraft {
  old_primary: Text = "pg-a:5432",
  new_primary: Text = "pg-b:5432",
  other_databases: List<Text> = [],
  promotion_seconds: Int = 30,
  aliases: List<AliasDraft> = [],
  ignored_options: List<Text>? = none,
  services: List<ServiceDraft>,
}

InventoryDraft is Json

pub fn InventoryDraft.json(self) -> Text { json.encode(self) }

pub data AliasDraft {
  name: Text,
  before: List<Text>,
  after: List<Text>? = none,
  ttl_seconds: Int,
  lowest_ttl_seconds: Int? = none,
}

// `before` and `after` have a word for each answer.
pub fn alias(name: Str, before: Str, after: Str, ttl: Int, lowest: Int? = none) -> AliasDraft {
  AliasDraft { ..fixed_alias(name, before, ttl, lowest), after: words_of(after) }
}

// An alias that has no `after`.
pub fn fixed_alias(name: Str, answers: Str, ttl: Int, lowest: Int? = none) -> AliasDraft {
  AliasDraft { name, before: words_of(answers), ttl_seconds: ttl, lowest_ttl_seconds: lowest }
}

fn words_of(text: Str) -> List<Text> { text.words().map(word => copy word) }

pub data ServiceDraft {
  name: Text,
  depends_on: List<Text>,
  restart_seconds: Int,
  reconnects: Bool,
  dns_cache_seconds: RawJson,
  connections: List<ConnectionDraft>,
}

pub type Cache = seconds(Int) | forever

// Its connections are given the locations NAME/.env:1, NAME/.env:2 and so on.
pub fn service(
  name: Str,
  connections: [ConnectionDraft],
  cache: Cache = :seconds(0),
  reconnects: Bool = true,
  restart_seconds: Int = 10,
  depends_on: List<Text> = [],
) -> ServiceDraft {
  ServiceDraft {
    name,
    depends_on,
    restart_seconds,
    reconnects,
    dns_cache_seconds: match cache {
      :seconds(seconds) => json.encode_raw(seconds)
      :forever => json.encode_raw("forever")
    },
    connections: List.filled_by(connections.size, at => {
      ConnectionDraft { ..connections[at], location: "{name}/.env:{at + 1}" }
    }),
  }
}

pub data ConnectionDraft { location: Text = "", role: Text, url: Text }

pub fn writer(url: Str) -> ConnectionDraft { ConnectionDraft { role: "writer", url } }
pub fn reader(url: Str) -> ConnectionDraft { ConnectionDraft { role: "reader", url } }

// The address is what follows the password in a URL, such as db:5432/shop.
pub fn pg(address: Str) -> Text { "postgres://app:hunter2@{address}" }
pub fn mysql(address: Str) -> Text { "mysql://app:hunter2@{address}" }

// A small network, and a service named app that has just this connection.
pub fn app_with(connection: ConnectionDraft, reconnects: Bool = true) -> InventoryDraft {
  InventoryDraft {
    other_databases: ["metrics:5433"],
    promotion_seconds: 3600,
    aliases: [alias("db", "pg-a", "pg-b", 5), fixed_alias("both", "pg-a pg-b", 5)],
    services: [service("app", [connection], reconnects: reconnects, restart_seconds: 1)],
  }
}
