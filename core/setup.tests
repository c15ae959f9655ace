fn wording(mistake: SetupError) -> Text { "{mistake}" }

test wording {
  :repeated_field("city")                  => "two fields are named city"
  :field_has_no_forms("city")              => "the field city has no forms"
  :unsuitable_form("city", :summary(:sum)) => "Sum of city doesn't suit that kind of field"
  :unknown_level("town")                   => "a hierarchy names town, which isn't a field"
  :repeated_level("city")                  => "the hierarchies name city more than once"
  :no_chart_types                          => "there has to be at least one chart type"
  :repeated_chart_type("pie")              => "two chart types are named pie"
  :repeated_shelf("pie", "size")           => "pie has two shelves named size"
  :shelf_accepts_nothing("pie", "size")    => "the shelf size of pie accepts nothing"
  :need_below_one("pie", "size")           => "the shelf size of pie has a need below 1"
  :need_above_capacity("pie", "size")      => "the shelf size of pie needs more than it holds"
  :need_has_no_roles("pie", "size")        => "the shelf size of pie has a need with no roles"
}

expect wording(:need_not_accepted("pie", "size", :time))
  == "the shelf size of pie needs dates, which it doesn't accept"

expect wording(:unknown_default("line", "columns", "shipped"))
  == "the shelf columns of line has the default shipped, which isn't a field"

expect wording(:default_never_counts("line", "columns", "segment"))
  == "the shelf columns of line has the default segment, which has no form that counts there"
