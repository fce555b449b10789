import ./drafts { InventoryDraft, app_with, pg, writer }

const sample = """
  \{
    "old_primary": "old:5432", "new_primary": "new:5432", "promotion_seconds": 30,
    "aliases": [
      \{"name": "db", "before": ["old"], "after": ["new"], "ttl_seconds": 60},
      \{"name": "legacy", "before": ["db"], "ttl_seconds": 5}
    ],
    "services": [
      \{"name": "web", "depends_on": ["api"], "restart_seconds": 5, "reconnects": true,
       "dns_cache_seconds": "forever", "connections": []},
      \{"name": "api", "restart_seconds": 9, "reconnects": false, "dns_cache_seconds": 30,
       "connections": [
         \{"location": "a.env:1", "role": "writer", "url": "postgres://u:hunter2@db/x"},
         \{"location": "a.env:2", "role": "reader", "url": "postgres://u:[REDACTED]@db/x"}
       ]}
    ],
    "ignored_options": ["unused"]
  }
  """

const choosing_options = """
  host hostaddr port target_session_attrs targetServerType service socket socketPath socketFactory
  localSocket unix_sock unix_socket pipe cloudSqlInstance PGHOST PGPORT
  """

fn complaint_about(source: Str) -> Text {
  _ = parse(source) catch e { return e.message }
  "accepted"
}

// Returns the complaint about the sample once `from` is replaced. The sample is text, so that it
// can be given mistakes that an InventoryDraft can't hold.
fn complaint(from: Str, to: Str) -> Text { complaint_about(sample.replace(from, to)) }

fn complaint_about_ignoring(names: List<Text>) -> Text {
  complaint_about(InventoryDraft { ..app_with(writer(pg("db/x"))), ignored_options: names }.json())
}

test "services come after those they depend on" {
  services = parse(sample).services
  expect services.map(service => "{service.name} {service.dns_cache}") == ["api 30", "web forever"]
}

test "a string that can't be parsed doesn't stop the others" {
  connections = parse(sample).services[0].connections
  expect connections[0].address is :parsed(_) and connections[1].address == :unparsed(:unescaped)
}

test "an inventory that contradicts itself is refused" {
  expect complaint(`"name": "legacy"`, `"name": "DB."`) == "the alias db is listed twice"
  expect complaint(`["new"]`, `["legacy"]`)
    == "the aliases form a loop after the switch: db -> legacy -> db"
  expect complaint("new:5432", "old:5432") == "two of the databases are the same server, old:5432"
  expect complaint(`"name": "web"`, `"name": "api"`) == "the service api is listed twice"
  expect complaint(`["api"]`, `["auth"]`) == "web depends on auth, which isn't listed"
  expect complaint(`"name": "api",`, `"name": "api", "depends_on": ["web"],`)
    == "no restart order exists, as the dependencies form a loop: web -> api -> web"
}

test "an alias's lowest TTL can't exceed its TTL, even if it doesn't change" {
  (at, ttl) = each((0, 60), (1, 5))
  field = "\"ttl_seconds\": {ttl}"
  expect complaint(field, "{field}, \"lowest_ttl_seconds\": {each(0, ttl)}") == "accepted"
  expect complaint(field, "{field}, \"lowest_ttl_seconds\": {ttl + 1}")
    == "aliases[{at}]: lowest_ttl_seconds can't exceed ttl_seconds"
}

test "an alias's lowest TTL may be null" {
  expect complaint(`"ttl_seconds": 5`, `"ttl_seconds": 5, "lowest_ttl_seconds": null`) == "accepted"
}

test "the standby's name can't pass to another machine" {
  expect complaint(
    `"name": "legacy", "before": ["db"]`,
    `"name": "new", "before": ["b"], "after": ["c"]`,
  )
    == "new_primary leads to b:5432 today, but to c:5432 after the switch, so name the standby itself"
}

test "a mistake in the JSON is located" {
  expect complaint(`"reconnects": true,`, "") == "services[0].reconnects: is needed"
  expect complaint(`"forever"`, "-1")
    == `services[0].dns_cache_seconds: must be a number of seconds or "forever"`
  expect complaint(`"postgres://u:hunter2@db/x"`, "5")
    == "services[1].connections[0].url: must be a string"
  expect complaint(`["old"]`, "[]") == "aliases[0].before: can't be empty"
  expect complaint("depends_on", "depends")
    == "services[0]: line 8: a name isn't allowed here. Did you mean depends_on?"
}

test "a password in the wrong place isn't repeated" {
  url = each("postgres://u:hunter2@db/x", "host=db Password = hunter2")
  field =
    each("a.env:1", "old:5432", "writer", "legacy", "web", "api", "forever", "location", "aliases")
  message = complaint("\"{field}\"", "\"{url}\"")
  expect message != "accepted" and not message.contains("hunter2")
}

test "a password that breaks the JSON isn't repeated" {
  message = complaint(
    "hunter2",
    each(`x"hunter2`, `x\hunter2`, `x","hunter2":"`, `x", "hunter2": [hunter2`),
  )
  expect message != "accepted" and not message.contains("hunter2")
}

test "a label that gives a password a value is refused" {
  label = json.quote(
    each(
      "database.yml:4: password: sekr",
      "env:2:DB_PASS=sekr",
      "database.yml:4: password: 1234",
      `config.json:1:{"Passwd":"sekr"}`,
      "MYSQL_PWD = sekr",
      "DB_SECRET_PROD=sekr",
      ":token => 'sekr'",
      ".pgpass:1:db:5432:shop:app:sekr",
      "env:1:app:sekr@db",
    )
  )

  reason = "looks as if it holds a password"
  expect complaint(`"a.env:1"`, label) == "services[1].connections[0].location: {reason}"
  expect complaint(`"web"`, label) == "services[0].name: {reason}"
  expect complaint(`["api"]`, "[{label}]") == "services[0].depends_on[0]: {reason}"
}

test "a label that only says where a password is kept is accepted" {
  label = each(
    "passport/.env:3",
    "config/secrets.yml:4:7",
    ".pgpass:1-2",
    "vault:secret/db/password",
    "deploy@web1:/etc/app.env",
    "pods with app=api",
  )

  expect complaint("a.env:1", label) == "accepted"
}

test "a label can't be blank, or add a line to the report" {
  expect complaint("web", " ") == "services[0].name: can't be blank"
  expect complaint("web", `web\n  2. api`) == "services[0].name: can't have control characters"
}

test "the ignored options may be none, repeated or unused" {
  names = each("", "a A a", "azAZ09_-.[]", "hosts")
  expect complaint_about_ignoring(names.words().map(name => copy name)) == "accepted"
}

test "an ignored option that chooses the server is refused in any case, and isn't repeated" {
  name = each(choosing_options.words().list())
  entry = each("{name}", name.lower_ascii(), name.upper_ascii())
  expect complaint_about_ignoring(["a", entry])
    == "ignored_options[1]: that option chooses the server, so it can't be ignored"
}

test "an ignored option that isn't a name is refused, and isn't repeated" {
  entry = each("", " ", "a b", "a\n", "password=hunter2", "a,b", "a%62", "a(b)", "é", "٣")
  expect complaint_about_ignoring(["a", entry])
    == "ignored_options[1]: must be one or more ASCII letters, digits, underscores, hyphens, dots or square brackets"
}

test "an ignored option that isn't a string is refused" {
  expect complaint(`"unused"`, "null") == "ignored_options[0]: is null"
  expect complaint(`"unused"`, each("600", "true", `["hunter2"]`, `{"hunter2": 1}`))
    == "ignored_options[0]: must be a string"
}
