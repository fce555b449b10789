// The query options that the inventory asks to have left out of its connection strings.
//
// A driver still obeys them. So one that's known to choose the server is only left out where that
// can't make a string look safer, or quicker to follow the switch, than it is.
import ./connection_strings { ConnectionString }
import ./inventory { Connection, Label, Role, Service }
import ./switch { Switch }
import ./targets { Target }
import ./verdicts { Finding }

const name_characters =
  ascii_set_where(c => c is 'a'..='z' | 'A'..='Z' | '0'..='9' | '_' | '-' | '.')

pub type OptionName = Text
  where not it.is_empty() and it.bytes.all(c => name_characters.has(c)),
    "must be one or more ASCII letters, digits, underscores, hyphens or dots"

pub type IgnoredOptions {
  // They're in lower case.
  names: Set<Text>,

  // It's none unless one of the options is known to choose the server.
  safeguard: Safeguard?,
}

data Safeguard {
  // The options that can be left out with no check.
  trusted_for_writers: Set<Text>,
  trusted_for_readers: Set<Text>,

  // Two aliases that are equally slow today may not be with --prepare.
  today: Switch,
  lowered: Switch,
}

pub fn IgnoredOptions.new(listed: [OptionName], switch: Switch) -> IgnoredOptions {
  names = listed.map(name => name.lower_ascii())
  trusted = names.filter(name => not targets.chooses_server(name))
  if trusted.size == names.size {
    return IgnoredOptions { names: Set.of(names), safeguard: none }
  }

  IgnoredOptions {
    names: Set.of(names),
    safeguard: Safeguard {
      trusted_for_writers: Set.of(trusted),
      trusted_for_readers: Set.of(
        trusted + names.filter(name => targets.session_options.has(name))
      ),
      today: switch,
      lowered: switch.with_lowered_ttls(),
    },
  }
}

pub fn IgnoredOptions.read_connection(
  self,
  service: Service,
  location: Label,
  role: Role,
  url: ConnectionString,
) -> Connection {
  trimmed = Connection { location, role, address: inventory.address_of(url, @names) }
  safeguard = @safeguard else return trimmed
  :parsed(target) = trimmed.address else return trimmed
  address = match role {
    :writer => inventory.address_of(url, safeguard.trusted_for_writers)
    :reader => inventory.address_of(url, safeguard.trusted_for_readers)
  }

  safeguard.checked(service, target, deployed: Connection { location, role, address })
}

// A finding that asks for no edit is true of the string as it's deployed.
spec fn hides_nothing(switch: Switch, finding: Finding, deployed: Connection) -> Bool {
  if finding.faults.is_empty() {
    verdicts.outlasts_old_answers(switch, deployed, finding, :named, finding.staleness.named)
      and verdicts.outlasts_old_answers(
        switch, deployed, finding, :floating, finding.staleness.floating,
      )
      and if finding.verdict == :unaffected {
        verdicts.is_for_other_databases(switch, deployed)
      } else if deployed.role == :writer {
        verdicts.is_safe_to_write(switch, deployed)
      } else {
        verdicts.has_way_to_new_primary(switch, deployed)
      }
  }
}

// `trimmed` has none of the listed options, and `deployed` keeps those that aren't trusted.
fn Safeguard.checked(self, service: Service, trimmed: Target, deployed: Connection) -> Connection {
  claim hides_nothing(@today, verdicts.judge(@today, service, result), deployed)
  claim hides_nothing(@lowered, verdicts.judge(@lowered, service, result), deployed)

  // No host or port comes from a listed option, so none of those can be printed.
  claim if result.address is :parsed(kept) {
    kept.endpoints == trimmed.endpoints and kept.overridden == trimmed.overridden
  }

  in_doubt = Connection { ..deployed, address: :unparsed(:hidden_server) }
  actual = match deployed.address {
    :parsed(target) => target

    // Its remedy would be to list an option that's already listed.
    :unparsed(:unknown_option) => return in_doubt
    :unparsed(_) => return deployed
  }

  // The options would outlive an edit of the hosts, so the edits still have to remove them.
  target = Target {
    ..trimmed,
    has_override: actual.has_override,
    refuses_primary: actual.refuses_primary,
  }

  shown = Connection { ..deployed, address: :parsed(target) }
  if can_stand_in(@today, service, shown, deployed)
      and can_stand_in(@lowered, service, shown, deployed) {
    shown
  } else {
    in_doubt
  }
}

// It can if an edit replaces its hosts anyway, or if the findings only differ in the hosts listed.
fn can_stand_in(switch: Switch, service: Service, shown: Connection, deployed: Connection) -> Bool {
  claim if result {
    hides_nothing(switch, verdicts.judge(switch, service, shown), deployed)
  }

  finding = verdicts.judge(switch, service, shown)
  actual = verdicts.judge(switch, service, deployed)
  finding.faults.any(fault => fault is :wrong_hosts(_))
    or finding == Finding { ..actual, routes: finding.routes, overridden: finding.overridden }
}
