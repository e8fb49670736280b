// The entries of an ingredient list.
import ./food { PartNames }

// As in "Pastry (Flour, Butter)".
pub fn with_brackets(name: Str, inside: [Text]) -> Text { "{name} ({inside.join(", ")})" }

pub fn of_ingredient(name: Str, parts: PartNames?) -> Text {
  if parts is some(inside) { with_brackets(name, inside) } else { name }
}
