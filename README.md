# shelves

A Stet package that runs the field-dragging panel of a chart or pivot builder. You describe the fields, their hierarchies and what each shelf accepts. It previews each drop, converts a field when its shelf needs that, finds homes for displaced fields and carries the arrangement across chart types. You draw the result: it has no UI and uses no ports.

Add it to your project with `stet add PATH/TO/THIS/FOLDER acme/shelves`. For a longer tour, run `stet run demo/main.stet` here.

```stet
import acme/shelves { ChartType, Field, Panel, ShelfRule }

fn main() {
  fields = [
    Field { name: "country", kind: :category },
    Field { name: "city", kind: :category },
    Field { name: "revenue", kind: :number },
  ]

  columns = ShelfRule { name: "columns", accepts: [:category, :time], capacity: 1, is_axis: true }
  rows = ShelfRule { name: "rows", accepts: [:measure], is_axis: true }
  color = ShelfRule { name: "color", accepts: [:category], capacity: 1 }
  bar = ChartType { name: "bar", shelves: [columns, rows, color] }
  var panel = Panel.new(fields, [["country", "city"]], [bar])
  panel.perform(:double_click("revenue"))
  panel.perform(:double_click("country"))

  // While the pointer hovers, show the preview or the reason for a refusal.
  preview = panel.preview(:drop(:field("city"), :shelf("columns"))) catch refusal {
    Console.print("{refusal}")
    return
  }

  for change in preview.changes() { Console.print("{change}") }

  // When it's let go, apply that same preview.
  panel.apply(preview)
  Console.print("{panel.query()}")
}
```
```text
Add city to columns
Move country from columns to color
Sum of revenue by city, country
```

## Describing a panel
A field on a shelf is a *pill*: the field in one *form*. Each form has a *role*, and a shelf lists the roles that it accepts.

| Form | Role | For which kinds of field |
|-|-|-|
| `:each_value` | `:category` | any |
| `:bins(count)`, `:bands(width)` | `:category` | numbers |
| `:period(:year)`, and so on down to `:hour` | `:time` | dates |
| `:summary(:count)`, `:summary(:distinct_count)` | `:measure` | any |
| `:summary(:sum)`, and `:average`, `:median`, `:minimum`, `:maximum` | `:measure` | numbers |

By default a category is counted when a measure is needed, a date starts as its year, and a number is summed, or put in 10 bins when a category is needed. To choose otherwise, list a field's `forms`, best first. A hierarchy lists field names from coarse to fine, and they keep that order when they share a shelf. A pill can be on only one shelf that `is_axis`.

## Using it
| Gesture | What it does |
|-|-|
| `:drop(source, target)` | Drags `:field(name)`, `:field_as(name, form)` or `:pill(shelf, index)` to `:shelf(name)`, `:gap(shelf, index)` or `:pill(shelf, index)`. |
| `:double_click(field)` | Puts a field on the best shelf for it. |
| `:remove(shelf, index)` | Takes a pill off. |
| `:change_form(shelf, index, form)` | Gives a pill another of its field's `allowed_forms()`. |
| `:switch_chart(name)` | Carries the pills to another chart type. Those that don't fit are set aside until they do. |
| `:clear_set_aside` | Forgets the pills that are set aside. |

- `panel.preview(gesture)` returns a Preview, or fails with a Refusal, whose text is a sentence for the user. A Preview has the `action` (insert, move, swap, replace and so on), the `landing` (where the dragged pill ends up, and what it was converted from) and the `changes()`.
- `panel.apply(preview)` carries it out, or fails with `:stale_preview` if the panel has changed. `panel.perform(gesture)` does both steps.
- A panel and a preview each have `layout()`, `set_aside()` and `query()`. A query lists the groups and measures to fetch, and can be written as JSON.
- A panel is a plain value, so keep a copy for undo. To reopen a saved report, switch an empty panel to its chart type, and drop each pill with `:field_as`.

NOTES.md has the finer rules, such as which home a displaced pill prefers.

## What's proved
- Applying a preview gives exactly the shelves that it showed. It's never refused while the panel is unchanged, and a refusal changes nothing.
- A preview's changes name every pill that leaves a shelf or arrives on one, and no others.
- No shelf exceeds its capacity, or holds a role that it doesn't accept or a form that its field doesn't allow. No pill is twice on one shelf, or on two axes.
- After switching through any chart types, switching back restores the whole panel.
- If a shelf has room for a double-clicked field, in a form that it accepts and that wouldn't be a duplicate, the field is added and nothing else moves.
- A drop or a double-click takes a field off the chart only if no shelf has room for it in such a form, apart from the shelf that took the drop.
- The query has one column for each distinct pill on the shelves, and no others.

## What's only tested
Which shelf, position and form are chosen; which levels count as coarser; a preview's `action` and `landing`, and which departure it pairs with which arrival; that a switch reaches the chart type that was asked for, and forgets no field; reopening a saved report; a query's titles and shelf names; and all wording. Besides examples, the tests play random sessions on random chart types, and compare the search for room with brute force. Positions that a caller passes are checked and refused. The package's own indexes are checked at run time, and it isn't proved that they never fail or that the search for room ends.
