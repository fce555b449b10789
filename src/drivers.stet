// What's known of the database drivers: their schemes, their sockets, and what their options do.
//
// Drivers have too many ways to dial somewhere else for a list of those to be complete. So these
// lists say what's understood, and a string with anything else is unparsed.
import ./hosts { Host, Port }

pub table Family | default_port: Port {
  postgres       | 5432
  mysql          | 3306
}

// The clients of MySQL and MariaDB don't look localhost up. So such a string isn't parsed if it has
// that name, and no edit may put it there.
pub fn Family.takes_for_socket(self, host: Host) -> Bool {
  self == :mysql and host.name == "localhost"
}

// What may follow a + in a scheme. With srv or pyodbc, the URL's host isn't the one that's dialed.
const direct_drivers = word_set("""
  asyncpg pg8000 psycopg psycopg2 psycopg2cffi psycopg_async pygresql
  aiomysql asyncmy cymysql mariadbconnector mysqlconnector mysqldb pymysql
  """)

pub fn family_of(scheme: Str) -> Family? {
  (database, driver) = scheme.cut('+')
  if driver is some(name) and not direct_drivers.has(name) { return none }
  match database {
    "postgres" | "postgresql" => :postgres
    "mysql" | "mysql2" | "mariadb" => :mysql
    else => none
  }
}

// Options that have no say in which server is dialed, in lower case. The paragraphs are for libpq,
// the JDBC drivers, and the other drivers and their frameworks.
pub const harmless_options = word_set("""
  application_name channel_binding client_encoding connect_timeout dbname fallback_application_name
  gssdelegation gssencmode gsslib keepalives keepalives_count keepalives_idle keepalives_interval
  krbsrvname load_balance_hosts options passfile password replication require_auth requiressl
  ssl_max_protocol_version ssl_min_protocol_version sslcert sslcertmode sslcompression sslcrl
  sslcrldir sslkey sslmode sslnegotiation sslpassword sslrootcert sslsni tcp_user_timeout user

  allowloadlocalinfile allowmultiqueries allowpublickeyretrieval applicationname
  assumeminserverversion autoreconnect autosave binarytransfer cacheprepstmts cacheresultsetmetadata
  cacheserverconfiguration cancelsignaltimeout characterencoding charactersetresults
  clientcertificatekeystorepassword clientcertificatekeystoreurl connectionattributes
  connectioncollation connectiontimezone connecttimeout createdatabaseifnotexist currentschema
  defaultfetchsize defaultrowfetchsize elidesetautocommits enabledtlsprotocols hostrecheckseconds
  keystore keystorepassword loadbalancehosts loggerlevel logintimeout maintaintimestats
  maxallowedpacket maxreconnects preferquerymode preparedstatementcachequeries preparethreshold
  prepstmtcachesize prepstmtcachesqllimit readonly rewritebatchedinserts
  rewritebatchedstatements serversslcert servertimezone sessionvariables sockettimeout sslfactory
  sslhostnameverifier stringtype tcpkeepalive tcpnodelay tinyint1isbit
  trustcertificatekeystorepassword trustcertificatekeystoreurl trustservercertificate truststore
  truststorepassword usecompression usecursorfetch usejdbccomplianttimezoneshift
  uselegacydatetimecode uselocalsessionstate useserverprepstmts usessl useunicode
  verifyservercertificate zerodatetimebehavior

  autocommit charset checkout_timeout collation compress connection_limit connectionlimit database
  encoding idle_in_transaction_session_timeout idle_timeout init_command loc local_infile
  lock_timeout multiplestatements parsetime passwd pgbouncer pool pool_max_conns pool_min_conns
  pool_size pool_timeout prepared_statement_cache_size prepared_statements query_timeout
  read_timeout readtimeout reconnect schema search_path socket_timeout sql_mode ssl ssl-ca ssl-mode
  ssl_ca ssl_cert ssl_key ssl_mode ssl_verify_cert ssl_verify_identity sslaccept sslca sslidentity
  statement_cache_size statement_timeout timeout timezone tls use_unicode username write_timeout
  writetimeout
  """)

// The commonest options that dial somewhere else. They get a more exact remedy than an unknown
// option does, and can't be ignored.
pub const redirecting_options = word_set("""
  cloudsqlinstance localsocket pghost pgport pipe service socket socketfactory socketpath
  unix_sock unix_socket
  """)

// The options that replace the URL's own hosts or ports.
pub const override_options = word_set("host hostaddr port")

// The options that ask for a kind of server, libpq's and JDBC's, with the values that each takes.
pub const session_options: Map<Text, Set<Text>> = Map.of_pairs([
  ("target_session_attrs", word_set("any primary read-write prefer-standby read-only standby")),
  (
    "targetservertype",
    word_set("any primary master preferPrimary preferSecondary preferSlave secondary slave"),
  ),
])

pub const standby_only_values = word_set("read-only standby secondary slave")

// The only options whose values are read. Any other's could be a password.
pub const options_to_read = override_options.keys() + session_options.keys()

// Whether the option is known to have a say in which server a driver ends up on.
pub fn chooses_server(name: Str) -> Bool {
  override_options.has(name) or session_options.has(name) or redirecting_options.has(name)
}

// An option that was put on both lists by mistake wouldn't count as harmless.
pub fn is_harmless(name: Str) -> Bool {
  harmless_options.has(name) and not redirecting_options.has(name)
}

pub fn is_unknown_session_value(option: Str, value: Str) -> Bool {
  session_options.get(option) is some(values) and not values.has(value)
}

pub fn asks_for_standby(option: Str, value: Str) -> Bool {
  session_options.has(option) and standby_only_values.has(value)
}

fn word_set(text: Str) -> Set<Text> { Set.of(text.words().map(word => copy word)) }
