// Text that callers send, and that ends up in mail.
import smtp
import unicode

// One line with no padding, so that it can't pass for another name or add lines to a mail.
pub type Name = Text where is_one_line(it, 100), "must be one trimmed line of 1 to 100 characters"

pub type Description = Text
  where is_one_line(it, 500), "must be one trimmed line of 1 to 500 characters"

pub type Email = Text where smtp.Address.parse(it) is not none, "must be an email address"

// Addresses that differ only in their capitals nearly always reach the same people. The result is
// stored, so don't change its form.
pub fn mailbox_of(address: Str) -> Text { address.lower_ascii() }

fn is_one_line(text: Str, max_chars: Int) -> Bool {
  1 <= text.char_count() <= max_chars
    and unicode.trim(text) == text
    and not text.chars.any(char => char.is_unsafe_to_print())
}

test is_one_line {
  "Mill Lane", 9  => true
  "Mill Lane", 8  => false
  "", 9           => false
  " Mill", 9      => false
  "Mill\nLane", 9 => false
}
