// The fields that the tests share.

import ./forms { Form }
import ./pills { Catalog, Pill }
import ./setup { Field }

pub fn fields() -> List<Field> {
  [
    Field { name: "region", kind: :category },
    Field { name: "segment", kind: :category },
    Field { name: "country", kind: :category },
    Field { name: "state", kind: :category },
    Field { name: "city", kind: :category },
    Field { name: "ordered", kind: :date },
    Field { name: "revenue", kind: :number },
    Field { name: "profit", kind: :number },
    Field { name: "margin", kind: :number, forms: [:summary(:average)] },
  ]
}

pub fn hierarchies() -> List<List<Text>> { [["country", "state", "city"]] }

// A field in the given form, or else in its best one.
pub fn pill(name: Str, form: Form? = none) -> Pill {
  catalog = Catalog(fields(), hierarchies()) catch e { panic("{e}") }
  best = catalog.get(name) else panic("no such field")
  wanted = form else best.form
  variants = best.variants()
  variants.first_where(variant => variant.form == wanted) else panic("no such form")
}
