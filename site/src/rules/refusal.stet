// Why a pasted row can't be used. Marks are among the reasons, in any cell.
import unicode
import ./account { Account }

pub data Refusal { message: Text }

pub fn refuse(message: Str) -> never { fail Refusal { message } }

// Modifier letters are left out, since some ditto marks are filed among them.
fn is_letter_or_digit(c: Char) -> Bool {
  match unicode.category(c) {
    :uppercase_letter | :lowercase_letter | :titlecase_letter | :other_letter => true
    :decimal_number | :letter_number | :other_number => true
    else => false
  }
}

// A ditto mark or a dash stands for something that isn't in the cell.
pub fn refuse_mark(text: Str) {
  if unicode.trim(text).is_empty() or text.chars.any(is_letter_or_digit) { return }
  refuse("“{unicode.trim(text)}” has no letter or digit. Write it out, or leave it blank.")
}

// A form may have given a space such a name on purpose.
pub fn refuse_mark_as_name(name: Str, entered: Account) {
  if not name.chars.any(is_letter_or_digit) and entered.named(name) is none { refuse_mark(name) }
}
