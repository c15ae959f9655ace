// The forms that a field can take on a shelf. Each one either groups the data or summarizes it.

// What a field's values are. A number that only names something, such as a postcode, is a category.
pub type Kind = category | date | number

// What a form does in a chart. A shelf says which of these it accepts.
pub table Role | singular: Str | plural: Str {
  category     | "category"    | "categories"
  time         | "date"        | "dates"
  measure      | "measure"     | "measures"
}

// Names each role once, in the order first listed, as in "dates or categories".
pub fn name_roles(roles: [Role], is_plural: Bool) -> Text {
  var nouns = List<Str>()
  for role in roles {
    nouns.push_unique(if is_plural { role.plural } else { role.singular })
  }

  nouns.join(" or ")
}

pub table Summary | title: Str {
  sum             | "Sum"
  average         | "Average"
  median          | "Median"
  minimum         | "Minimum"
  maximum         | "Maximum"
  count           | "Count"
  distinct_count  | "Distinct count"
}

// These run from coarse to fine, which is the order that they keep on a shelf.
pub table Period | title: Str {
  year           | "Year"
  quarter        | "Quarter"
  month          | "Month"
  week           | "Week"
  day            | "Day"
  hour           | "Hour"
}

pub type Positive = Int where it >= 1

pub type Form =
  | each_value
  | period(Period)
  | bins(Positive)   // This many equal ranges, from the least value to the greatest.
  | bands(Positive)  // Ranges of this width, one of which starts at 0.
  | summary(Summary)

pub fn Form.role(self) -> Role {
  match self {
    :each_value | :bins(_) | :bands(_) => :category
    :period(_) => :time
    :summary(_) => :measure
  }
}

// Whether the form means anything for this kind of value. Regions can be counted, but not added up.
pub fn Form.suits(self, kind: Kind) -> Bool {
  match self {
    :each_value | :summary(:count | :distinct_count) => true
    :period(_) => kind == :date
    :bins(_) | :bands(_) | :summary(_) => kind == :number
  }
}

// Names a field in this form, as in "Sum of Revenue".
pub fn Form.title(self, field: Str) -> Text {
  match self {
    :each_value => field
    :period(period) => "{period.title} of {field}"
    :bins(count) => "{field} in {count.with_noun("bin", "bins")}"
    :bands(width) => "{field} in bands of {width}"
    :summary(summary) => "{summary.title} of {field}"
  }
}

// The forms of a field that doesn't list its own, best first.
pub fn Kind.usual_forms(self) -> List<Form> {
  claim not result.is_empty() and every form in result { form.suits(self) }

  match self {
    :category => [:each_value, :summary(:count), :summary(:distinct_count)]
    :date => [:period(:year), :period(:quarter), :period(:month), :period(:day), :summary(:count)]
    :number => [
      :summary(:sum),
      :summary(:average),
      :summary(:median),
      :summary(:minimum),
      :summary(:maximum),
      :summary(:count),
      :bins(10),
    ]
  }
}
