fn entries_of(url: Str) -> List<Text> {
  split(url, []).entries.map(entry => "{entry.host} {entry.port}")
}

test "only the scheme, the hosts, the options' names and the wanted values come back" {
  expect split("Postgres://app:s%40cret@db:5433/shop?password=x&HOST=a%2Cb", ["host"]) == Parts {
    scheme: "postgres",
    entries: [Entry { host: "db", port: "5433" }],
    options: [QueryOption { name: "host", value: "a,b" }],
    other_option_names: ["password"],
  }

  expect split("jdbc:postgresql://db/shop", []).scheme == "postgresql"
  expect split("postgresql+psycopg_async://db/shop?a=b&", []).scheme == "postgresql+psycopg_async"
}

test "a list of hosts is split" {
  expect entries_of("postgres://u:a,b:c@a:1,[fd00::1]:2,b,[::1]/x")
    == ["a 1", "fd00::1 2", "b ", "::1 "]
  expect entries_of("postgres://a,/x") == ["a ", " "]
  expect entries_of("postgres:///x").is_empty()
}

test "an unescaped character in a password is caught" {
  character = each("@", "/", "?", "#", "[", "]", "%", " ", "\n", "?x=", "＠", "℀")

  // With digits first, what's before the character looks like a host and a port.
  start = each("", "sw", "5432")
  expect split("postgres://app:{start}{character}ord@db/shop", []) fails :unescaped
}

test "an unescaped character in a password option is caught" {
  expect split(
    "postgres://db/shop?password=sw{each("@", "&", "#", "%", " ")}ord",
    [],
  ) fails :unescaped
}

test "a JDBC host isn't taken for part of the next host's user" {
  expect split(
    "{each("jdbc", "JDBC")}:mysql://old:3306,app:secret@new:3306/shop",
    [],
  ) fails :unescaped
}

test "any password is accepted once it's escaped" (password: Text) {
  expect entries_of("postgres://app:{password.percent_encode()}@db:1/shop") == ["db 1"]
}

test "other text is refused" {
  expect split(
    each("", "host=db password=x", "db:5432/shop", " postgres://db"),
    [],
  ) fails :not_a_url
  expect split(
    "postgres://{each("app:secret", "[::1", "[::1]x", "fd00::1")}/shop",
    [],
  ) fails :malformed
}

test "no text makes Python fail in another way" (tail: Text, start: Start) {
  _ = split("postgres://{start.text}{tail}", ["host"]) catch _ {}
}

table Start | text: Str {
  authority | ""
  host      | "u:p@"
  query     | "db/shop?host="
}
