"""The Python side of splitter.stet."""
import re
from urllib.parse import parse_qsl, unquote, urlsplit

from stet import Entry, Parts, QueryOption, SplitError

SCHEME = re.compile(r"(?P<jdbc>jdbc:)?(?P<name>[a-z][a-z0-9+_]*)://", re.ASCII | re.IGNORECASE)

# urlsplit silently drops tabs, newlines and whatever follows a #, though a driver may not.
NEVER_ALLOWED = re.compile(r"[\x00-\x20\x7f#]|%(?![0-9A-Fa-f]{2})")

ENTRY = re.compile(r"(?:\[(?P<ipv6>[^\[\]]*)\]|(?P<name>[^\[\]:]*))(?::(?P<port>[0-9]*))?")


def split(url: str, option_names: list[str]) -> Parts:
    scheme = SCHEME.match(url)
    if not scheme:
        raise SplitError.not_a_url()
    rest = url[scheme.end():]
    if NEVER_ALLOWED.search(rest):
        raise SplitError.unescaped()

    authority, query = split_authority_and_query(rest)
    credentials, _, host_list = authority.rpartition("@")

    # An @ in a password makes a second @, and a / or a ? pushes the real one out of the authority.
    # Either way, part of the password would be taken for the host.
    if rest.count("@") != min(authority.count("@"), 1) or "[" in credentials or "]" in credentials:
        raise SplitError.unescaped()

    # A JDBC driver splits the hosts at their commas first, so what's before this one is a host.
    if scheme["jdbc"] and "," in credentials:
        raise SplitError.unescaped()

    entries = [split_entry(entry) for entry in host_list.split(",")] if host_list else []
    options = split_options(query)
    wanted = [QueryOption(name, value) for name, value in options if name in option_names]
    other_names = [name for name, _ in options if name not in option_names]
    return Parts(scheme["name"].lower(), entries, wanted, other_names)


def split_authority_and_query(rest):
    # Some releases of urlsplit refuse a list of hosts that has an IPv6 address in it. So it gets
    # the text without brackets, and both parts are cut from the original.
    try:
        parts = urlsplit("//" + rest.replace("[", "(").replace("]", ")"))
    except ValueError:
        # It has a character that Unicode normalizes to a delimiter, such as a full-width @.
        raise SplitError.unescaped() from None
    return rest[:len(parts.netloc)], rest[len(rest) - len(parts.query):]


def split_entry(text):
    entry = ENTRY.fullmatch(text)
    if not entry:
        raise SplitError.malformed()
    return Entry(unquote(entry["ipv6"] or entry["name"] or ""), entry["port"] or "")


def split_options(query):
    try:
        pairs = parse_qsl(query.removesuffix("&"), keep_blank_values=True, strict_parsing=True)
    except ValueError:
        # An option with no = is what an & in a password leaves behind.
        raise SplitError.unescaped() from None
    return [(name.lower(), value) for name, value in pairs]
