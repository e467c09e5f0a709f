// The small types that the rules and the API share. Each range is tested where a value comes in.
import unicode

pub type PersonId = distinct Int
pub type AccountId = distinct Int

// Sorts people by id, after the line for what's unassigned.
pub fn listing_order(person_id: PersonId?) -> PersonId { person_id else PersonId(0) }

// Postgres can't store a NUL, so without that check a preview would pass what publishing refuses.
pub type Name = Text
  where it.char_count() <= 100 and not unicode.trim(it).is_empty(), "must have 1 to 100 characters",
    not it.has(0), "can't have a NUL character"

// A deal's value or a target, up to ten billion in the company's currency.
pub type Cents = Int where 0 <= it <= 1_000_000_000_000
