// Reading what a player types or pastes at the barrel: a code, or a link that ends with one.
import unicode
import ./code { Mail, Mistake }

pub type Reading = mail(Mail) | mistake(Mistake) | several_links

// Several links are refused, or the player might think that all had been opened.
pub fn read(text: Str) -> Reading {
  if has_several_links(text) { :several_links } else { read_last(text) }
}

// This only says what's waiting for a new player. `read` may still refuse it as several links.
pub fn ends_with_a_want_list(text: Str) -> Bool { read_last(text) is :mail(:want_list(_)) }

fn has_several_links(text: Str) -> Bool { text.bytes.count(byte => byte == '#') > 1 }

fn read_last(text: Str) -> Reading {
  mail = code.read(code_in(text)) catch mistake { return :mistake(mistake) }
  :mail(mail)
}

// Returns what follows a link's last #, with its escapes read as the router reads them. Text that
// isn't a link is taken for a code.
pub fn code_in(text: Str) -> Text {
  trimmed = unicode.trim(text)
  if not trimmed.lower_ascii().starts_with("http") { return trimmed }
  fragment = trimmed.cut_last('#').1 else return trimmed
  unicode.trim(fragment.percent_decode_lenient().utf8_lossy())
}
