// A line in the logbook.
import fields

pub table Event | label: Str {
  planned       | "Planned"
  revised       | "Plan changed"
  canceled      | "Canceled"
  approved      | "Removal approved"
  withdrawn     | "Approval withdrawn"
  signed_in     | "Signed in"
  marked_out    | "Marked out"
  reported      | "Rope reported"
  renamed       | "Renamed"
}

// It has names and not ids, so that it still reads as it did after a place is renamed or removed.
pub data Entry { at: Moment, author: Text, event: Event, subject: Text, detail: Text }

pub Event is fields.Fields
