// A recipe, as its formulator writes it.
import json { Json }
import ./mix { Grams, Yield }
import ./name { Name }

pub type Kind = ingredient | recipe

// A line stands for the current version of what it names.
pub data Line {
  kind: Kind,
  id: Text,
  grams: Grams,
  water: Bool = false,     // It's added water, which is ranked by what's left of it.
  brackets: Bool = false,  // It makes one entry, and isn't flattened.
}
  where not water or kind is :ingredient, "only an ingredient's line can be marked as water",
    not brackets or kind is :recipe, "only a recipe's line can be put in brackets"

pub Line is Json { omits_defaults = true }

pub type Lines = List<Line> where 1 <= it.size <= 100, "must be 1 to 100 lines"

pub data Recipe is Json { name: Name, serving_size: Name, yield: Yield, lines: Lines }

pub spec fn Recipe.has_line(self, kind: Kind, id: Str) -> Bool {
  any line in @lines { line.kind == kind and line.id == id }
}

pub fn Recipe.ids_of(self, kind: Kind) -> List<Text> {
  claim every id: Text { result.has(id) == @has_line(kind, id) }

  @lines.filter(line => line.kind == kind).map(line => line.id)
}
