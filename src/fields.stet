// The kinds of value that several routes take.
import json { Json }
import sql { Row }
import unicode

// An item's SKU or a rule's name. Either can go in a path as it is.
pub type Code = Text where is_code(it), "must be 1 to 64 letters, digits, hyphens or underscores"

fn is_code(text: Str) -> Bool {
  1 <= text.size <= 64 and text.bytes.all(c => c.is_letter() or c.is_digit() or c is '-' | '_')
}

// Spaces at either end are refused, since "A1 " would look like the shelf "A1" and be listed apart.
// The database can't store a NUL, but would only say so after a handler's own refusals.
pub type Label = Text
  where is_label(it), "must be 1 to 200 characters, with no space at either end",
    not it.has(0), "can't have a NUL"

fn is_label(text: Str) -> Bool { 1 <= text.char_count() <= 200 and unicode.trim(text) == text }

pub type Units = Int where 0 <= it <= 1_000_000

// The two things that a manager proposes and accepts. Each has a retagging list.
pub type Kind = markdown | restoration
pub Kind is Json
pub Kind is Row
