fn spelling(text: Str) -> Text? { Host.read(text).map(host => host.text()) }

test "a host has one spelling" {
  expect spelling("DB.Internal.") == "db.internal"
  expect spelling("pg_main-1") == "pg_main-1"
  expect spelling("FD00:0:0::0001") == "fd00::1"
  expect spelling("::ffff:10.0.1.10") == "10.0.1.10"
}

test "a host is an IP address however that's spelled, unless it has leading zeros" {
  expect Host.read(each("10.0.0.5", "10.0.0.5.", "FD00::5", "::ffff:10.0.0.5"))?.is_address()
    == true
  expect Host.read(each("db", "10.0.0.5.internal", "10.0.0.05"))?.is_address() == false
}

test "other text isn't a host" {
  expect Host.read(each("", ".", "a..b", "a,b", "db:5432", "/run/postgresql", "me@db", "dé"))
    is none
}

test "an endpoint needs a port from 1 to 65535" {
  expect Endpoint.read("DB:5432")?.text() == "db:5432"
  expect Endpoint.read("[fd00::1]:65535")?.text() == "[fd00::1]:65535"
  expect Endpoint.read(each("db", "db:", "db:0", "db:65536", ":5432")) is none
  expect read_port("1") == 1 and read_port(each("", "0", "+1", "65536", "x")) is none
}
