// The entries of an ingredient list, before those that match are combined.
import ./food { max_part_bytes, max_parts, PartNames }

// A supplier's revision can change what's in brackets, which makes an entry longer, or splits two
// that match. `source` and `max_size` don't change with it, so the workload goes by those.
pub data Entry {
  text: Text,
  source: Text?,  // the id of what fills its brackets, if it has any
  max_size: Int,  // the most bytes that `text` could come to have
  is_added_water: Bool = false,
}

// Whether `text` is this name with just these in brackets, as in "Pastry (Flour, Butter)".
pub spec fn reads(text: Str, name: Str, inside: [Text]) -> Bool {
  opaque
  text.bytes == name.bytes + " (".bytes + inside.join(", ") + ")".bytes
}

fn with_brackets(name: Str, inside: [Text]) -> Text {
  claim reads(result, name, inside)

  "{name} ({inside.join(", ")})"
}

// Each text inside has " (" or ", " before it, and the last has ")" after it.
fn size_with_brackets(name: Str, count: Int, bytes: Int) -> Int {
  name.size + 2 * count + bytes + 1
}

pub fn named(name: Str) -> Entry { Entry { text: name, source: none, max_size: name.size } }

pub fn of_ingredient(id: Str, name: Str, parts: PartNames?, is_added_water: Bool = false) -> Entry {
  claim if parts is some(sent) { reads(result.text, name, sent) } else { result.text == name }
  claim result.is_added_water == is_added_water

  inside = parts else return Entry { ..named(name), is_added_water }
  Entry {
    text: with_brackets(name, inside),
    source: id,
    max_size: size_with_brackets(name, max_parts, max_part_bytes),
    is_added_water,
  }
}

// `listed` is the recipe's own ingredient list, which was combined from `entries`.
pub fn of_recipe(id: Str, name: Str, listed: [Text], entries: [Entry]) -> Entry {
  claim reads(result.text, name, listed) and not result.is_added_water

  Entry {
    text: with_brackets(name, listed),
    source: id,
    max_size: size_with_brackets(name, entries.size, entries.sum(it => it.max_size)),
  }
}
