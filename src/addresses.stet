// Recognizes web and mail addresses. Each edition links to its own pages, so the digits in an
// address aren't figures.
import unicode

// These limits are those of mail and of domain names.
const max_mailbox_bytes = 64
const max_host_bytes = 253

fn is_in_name(char: Char) -> Bool {
  char.is_digit() or char is '.' | '-' or unicode.is_letter(char)
}

fn host_of(text: Str) -> Str {
  unicode.split_prefix_where(text.first_bytes(max_host_bytes), is_in_name).0.trim_suffix(".")
}

fn mail_size(text: Str) -> Size? {
  (mailbox, _) = unicode.split_prefix_where(
    text.first_bytes(max_mailbox_bytes),
    char => is_in_name(char) or char is '_' | '+',
  )

  host = host_of(try text[mailbox.size..].strip_prefix("@"))
  ending = try host.cut_last('.').1
  if (try ending.get(0)).is_letter() { mailbox.size + 1 + host.size } else { none }
}

fn is_in_path(char: Char) -> Bool {
  unicode.is_letter(char) or (char is '!'..='~' and not "\"<>[]|`\\)*".has(u8(Int(char))))
}

// How much of `text` is a scheme and a host. With no scheme or "www.", it takes a path to tell a
// host from a sentence that lacks a space.
fn site_size(text: Str) -> Size? {
  for scheme in ["https://", "http://", "www."] {
    if text.first_bytes(scheme.size).equals_no_case_ascii(scheme) {
      return scheme.size + host_of(text[scheme.size..]).size
    }
  }

  host = host_of(text)
  if text.get(host.size) != '/' { return none }
  ending = (try host.cut_last('.').1).lower_ascii()
  if ending is "ca" | "com" | "org" | "net" | "gov" { host.size } else { none }
}

fn web_size(text: Str) -> Size? {
  site = try site_size(text)
  rest = text[site..]
  has_port = rest.starts_with(":") and rest.get(1)?.is_digit() == true
  if not has_port and rest.get(0) is not some('/' | '?' | '#') { return site }
  (path, _) = unicode.split_prefix_where(rest, is_in_path)
  site + unicode.split_suffix_where(path, char => char is '.' | ',' | ';' | ':' | '!' | '?').0.size
}

// The size of the address that `text` starts with.
pub fn size(text: Str) -> Size? { mail_size(text) else web_size(text) }
