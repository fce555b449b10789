fn dialed(url: Str) -> Text { parse(url).endpoints.map(endpoint => "{endpoint}").join(" ") }

fn overridden(url: Str) -> Text {
  parse(url).overridden.map(endpoint => "{endpoint}").join(" ")
}

test "each host has its own port, or the scheme's default" {
  expect dialed("postgres://u:p@A.,b:5433,[FD00:0::1]/x") == "a:5432 b:5433 [fd00::1]:5432"
  expect dialed("mysql+pymysql://u:p@a/x") == "a:3306"
  expect dialed("jdbc:postgresql://a:1,b:2/x?user=u&password=p") == "a:1 b:2"
  expect not parse("postgres://a/x?sslmode=require").has_override
}

test "query options override the host and the port" {
  expect dialed("postgres://a:1/x?host=b,c") == "b:1 c:1"
  expect dialed("postgres://a:1/x?host=b,c&port=2,") == "b:2 c:5432"
  expect dialed("postgres://a:1,b:2/x?port=3") == "a:3 b:3"
  expect dialed("postgres://a/x?hostaddr=10.0.0.1&host=b") == "10.0.0.1:5432"
  expect dialed("postgres:///x?%68ost=b") == "b:5432"
  expect dialed("postgres://u@:7/x?hostaddr=10.0.0.1") == "10.0.0.1:7"
  expect parse("postgres://a/x?{each("host=a", "hostaddr=::1", "port=1")}").has_override
}

test "the hosts that were overridden are kept" {
  expect overridden("postgres://a/x?hostaddr=10.0.0.1&host=b") == "a:5432 b:5432"
  expect overridden("postgres://a/x?port=1") == "a:5432"
  expect overridden("postgres://a,b/x?host=b,c") == "a:5432"
  expect overridden(each("postgres://a/x?host=A", "postgres:///x?host=a", "postgres://a/x")) == ""
}

test "an option can refuse a primary" {
  refusing = each(
    "target_session_attrs=standby",
    "target_session_attrs=read-only",
    "targetServerType=secondary",
  )
  expect parse("postgres://a/x?{refusing}").refuses_primary
  expect not parse(
    "postgres://a/x?target_session_attrs={each("any", "read-write", "prefer-standby")}"
  ).refuses_primary
}

test "a string whose hosts aren't certain is refused" {
  expect parse("host=a") fails :not_a_url
  expect parse("postgres://u:p@ss@a/x") fails :unescaped
  expect parse("redis://a/0") fails :unknown_scheme
  expect parse("postgres://a/x?host=b&host=c") fails :repeated_option
}

test "a bad host or port is refused" {
  expect parse(
    "postgres://{each("a:0", "a:65536", "a,", "a%2Cb", "u:p", "a?port=x", "a?host=b:1")}"
  ) fails :bad_host
}

test "an option that chooses the server is refused if its driver would refuse the value" {
  expect parse("postgres://a/x?hostaddr={each("b", "10.0.0.1,b&host=a,a")}") fails :named_hostaddr
  expect parse(
    "postgres://a/x?{each("target_session_attrs=master", "targetServerType=read-write")}"
  ) fails :unknown_value
}

test "an unknown value is reported in place of an unknown option, and of nothing else" {
  mistake = "target_session_attrs=readwrite"
  expect parse(
    "postgres://a/x?{each("{mistake}&max_age=1", "max_age=1&{mistake}")}"
  ) fails :unknown_value
  expect parse("postgres://a/x?{mistake}&service=s") fails :set_elsewhere
  expect parse("postgres://a:0/x?{mistake}") fails :bad_host
}

test "lists of different lengths are refused" {
  expect parse(
    "postgres://{each("a?port=1,2", "a,b?host=c", "a?hostaddr=::1,::2")}"
  ) fails :uneven_lists
}

test "a host that's set outside the string is refused" {
  expect parse(
    "postgres://{each("/x", "a?host=", "?host=/run/pg", "%2Frun/x", "a?service=s", "a?PGHOST=b")}"
  ) fails :set_elsewhere
}

test "a string that uses a socket is refused" {
  expect parse(
    each(
      "jdbc:mariadb://db/d?localSocket=/run/mysqld.sock",
      "jdbc:postgresql://db/d?socketFactory=com.google.cloud.sql.postgres.SocketFactory&cloudSqlInstance=p:r:pg-a",
      "jdbc:mariadb://db/d?user=u&pipe=MySQL",
      "postgresql+pg8000://db/d?unix_sock=/run/pg",
    )
  ) fails :set_elsewhere

  expect parse(
    "mysql2://{each("localhost:3307", "db,LocalHost", "db?host=localhost")}"
  ) fails :mysql_localhost
  expect dialed("postgres://localhost") == "localhost:5432"
  expect dialed("mysql://127.0.0.1") == "127.0.0.1:3306"
}

test "an option, a value or a driver that isn't known is refused" {
  option = each(
    "socksProxyHost=old",
    "read_default_file=/etc/my.cnf",
    "dnsSrv=true",
    "host[]=old",
    "+host=old",
    "=old",
    "sslmode=require&not_invented_yet=1",
  )

  expect parse("postgres://db/d?{option}") fails :unknown_option
  expect parse("postgres://db/d?targetServerType=SECONDARY") fails :unknown_value
  expect parse(each("jdbc:mysql+srv://db/d", "mysql+pyodbc://db")) fails :unknown_scheme
}

test "everyday options change nothing" {
  query = each(
    "sslmode=verify-full&sslrootcert=/etc/ca.pem&application_name=api&connect_timeout=5",
    "useSSL=true&serverTimezone=UTC&socketTimeout=30&characterEncoding=utf8",
    "schema=public&connection_limit=5&socket_timeout=3",
    "targetServerType=preferSecondary&loadBalanceHosts=true",
    "pool=5&pool=6",
  )

  expect parse("postgres://a,b/x?{query}") == parse("postgres://a,b/x")
}

test "an option is left out by its whole name, however it's spelled and however often" {
  ignored = IgnoredOptions.new(["max_age"])
  expect parse("postgres://a/x?max_age=1&host=b&Max_Age=&%6Dax_age=2", ignored)
    == parse("postgres://a/x?host=b")
  expect parse(
    "postgres://a/x?{each("max", "max_ages", "conn_max_age")}=1",
    ignored,
  ) fails :unknown_option
}

test "an option that's left out still has to be well formed" {
  ending = each("", "=a@b", "=a b", "=a#b", "=5%", "=a&b")
  expect parse("postgres://a/x?max_age{ending}", IgnoredOptions.new(["max_age"])) fails :unescaped
}
