// The email addresses that a roster lists and that files come from.
import unicode

const max_address_bytes = 254

pub type Address = distinct Text where is_address(it)

fn is_address(text: Str) -> Bool {
  (mailbox, host) = text.cut('@')
  text.size <= max_address_bytes
    and not mailbox.is_empty()
    and host is some(name)
    and not name.is_empty()
    and not name.has('@')
    and not text.chars.any(char => char.is_space())
}

// The address in the one spelling that's compared and shown, or none if this isn't one.
pub fn Address.read(text: Str) -> Address? { Address.of(unicode.lower(unicode.trim(text))) }
