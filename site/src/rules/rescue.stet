// Reads what it can of a save whose text has been damaged or edited.
import json { Json }

// Returns none only if the text isn't JSON.
pub fn read_leniently(text: Str) -> json.Doc? {
  leniently = json.Options { allow_duplicates: true, keep_deeper_raw: true }
  json.parse_with(text, leniently) catch _ { return none }
}

// Anything but a list has no items.
pub fn items(list: json.Node) -> json.Items { list.as_list() else json.no_items }

// Returns none if this part of the save isn't a sound T.
pub fn value<T: Json + Owned>(part: json.Node) -> T? { json.try_decode<T>(part.json()) }
