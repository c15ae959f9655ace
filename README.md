# shelves

A chart or pivot builder lets people drag fields, such as country or revenue, onto shelves such as rows, columns and color. This Stet package decides what those drags do. It shows the result of a drop before it happens, or says why the drop is refused. It finds a new shelf for a field that's pushed out, carries the fields over when the chart type changes, and describes the data to fetch. It draws nothing and uses no ports, so the screen is up to you.

## A first panel
Add the package to your project with `stet add PATH/TO/THIS/FOLDER acme/shelves`. Describe your fields and chart types, and then tell the panel what the person does.

```stet
import acme/shelves { ChartType, Field, Panel, ShelfRule }

fn main() {
  fields = [
    Field { name: "country", kind: :category },
    Field { name: "segment", kind: :category },
    Field { name: "revenue", kind: :number },
  ]

  columns = ShelfRule { name: "columns", accepts: [:category], capacity: 1 }
  rows = ShelfRule { name: "rows", accepts: [:measure] }
  color = ShelfRule { name: "color", accepts: [:category], capacity: 1 }
  size = ShelfRule { name: "size", accepts: [:measure], capacity: 1 }
  bar = ChartType { name: "bar", shelves: [columns, rows, color] }
  pie = ChartType { name: "pie", shelves: [color, size] }

  var panel = Panel.new(fields, hierarchies: [], charts: [bar, pie])
  panel.perform(:double_click("revenue"))
  panel.perform(:double_click("country"))

  // While the pointer hovers, show what the drop would do, or why it's refused.
  preview = panel.preview(:drop(:field("segment"), :shelf("columns"))) catch refusal {
    Console.print("{refusal}")
    return
  }

  for change in preview.changes() { Console.print("{change}") }

  // When it's let go, apply that same preview.
  panel.apply(preview)
  Console.print("{panel.query()}")

  // A pie has no room for segment, which comes back with the bar chart.
  for chart in ["pie", "bar"] {
    panel.perform(:switch_chart(chart))
    Console.print("{chart}: {panel.query()}")
  }
}
```
It prints:
```text
Add segment to columns
Move country from columns to color
Sum of revenue by segment, country
pie: Sum of revenue by country
bar: Sum of revenue by segment, country
```

For a longer tour, run `stet run demo/main.stet` in this folder.

## Describing a panel
**Fields.** A field's kind is `:category`, `:date` or `:number`. On a shelf it appears in one *form*, such as Sum of revenue or Year of ordered, and is then called a *pill*. Each form has a *role*, which is what it does in a chart.

| Form | Role | For which kinds of field |
|-|-|-|
| `:each_value` | `:category` | any |
| `:bins(count)`, `:bands(width)` | `:category` | numbers |
| `:period(:year)`, and so on down to `:hour` | `:time` | dates |
| `:summary(:count)`, `:summary(:distinct_count)` | `:measure` | any |
| `:summary(:sum)`, and `:average`, `:median`, `:minimum`, `:maximum` | `:measure` | numbers |

A field may list the `forms` that it can take, best first. If it doesn't, a category starts as each value, a date as its year and a number as its sum. Such a date has no week, hour or `:each_value`, and such a number has 10 bins but no bands or `:each_value`.

**Shelves.** A shelf lists the roles that it `accepts`, and may have a `capacity`. A pill in another role is *converted* to a form that suits, so country becomes Count of country on a shelf for measures. Mark shelves such as rows and columns with `is_axis`, and a pill can then be on only one of them.

**Hierarchies.** A hierarchy lists field names from coarse to fine, as in `["country", "city"]`. These *levels* keep their order when they share a shelf, and so do a date's periods.

**Needs.** A shelf may say what it must hold before its chart can be drawn, as in `need: Need { count: 1, roles: [:time] }`. Only pills in those roles *count*, and the shelf is *short* while it has too few. A need may also list `defaults`, which are the names of fields to bring if a change of chart type would leave the shelf short.

`Panel.new` starts on the first chart type, and fails with a `SetupError` if the description has a mistake.

## Using a panel
A *gesture* is one thing that the person does. An *edit* is any gesture that changes the panel, other than a switch of chart type.

| Gesture | What it does |
|-|-|
| `:drop(source, target)` | Drags `:field(name)`, `:field_as(name, form)` or `:pill(shelf, index)` to `:shelf(name)`, `:gap(shelf, index)` or `:pill(shelf, index)`. |
| `:double_click(field)` | Puts a field on the best shelf for it. |
| `:remove(shelf, index)` | Takes a pill off its shelf. |
| `:change_form(shelf, index, form)` | Gives a pill another of its field's `allowed_forms()`. |
| `:switch_chart(name)` | Shows the last edit as another chart type. A pill that doesn't fit is *set aside*, and *waits* for a switch that has room for it. |
| `:clear_set_aside` | Forgets the pills that are set aside. |

`panel.preview(gesture)` returns a Preview, or fails with a Refusal whose text is a sentence for the person. `panel.apply(preview)` carries it out, or fails with `:stale_preview` if the panel has changed. `panel.perform(gesture)` does both.

A preview's `action` says whether the gesture is an insert, a move, a swap and so on, and its `landing` says where the dragged pill ends up. `changes()` lists the pills that come, go or move. `forgotten()` lists the waiting pills that an edit would forget, which you should show beside the changes.

A panel and a preview each have `layout()` for the shelves, `set_aside()` for the waiting pills, `missing()` for the short shelves, and `query()` for the data to fetch. A query can be written as JSON.

A panel is a plain value, so keep a copy of it for undo. To reopen a saved report, switch an empty panel to its chart type, and drop each pill with `:field_as`. That restores the shelves, but not what was set aside.

NOTES.md has the finer rules, such as which shelf a pill prefers and what an edit forgets.

## What's proved
Stet proves these for every description and every gesture. To read the exact claims, start at `Panel.preview` in core/panel.stet.

- **The shelves are always valid.** They're the ones that you described, and hold only your fields. No shelf exceeds its capacity, or holds a role that it doesn't accept or a form that the field doesn't allow. No pill is twice on one shelf, or on two axes.
- **A preview tells the truth.** Applying it gives exactly the shelves that it showed, and a refusal changes nothing. It lists just the pills that arrive on a shelf, leave one or are forgotten.
- **A drop lands on the shelf that it was aimed at,** and its action and landing are true of the result. It's accepted whenever the shelf can take it without a duplicate, with two exceptions. A drag along a shelf that holds levels may be refused as out of order, and a pill from another shelf is never converted to replace a pill of its own field.
- **A field that's pushed out is only lost if no other shelf has room for it.** The exception is a default that no edit has followed, which either trades places with the dragged pill or is removed.
- **A double-clicked field takes a free suitable shelf if there is one,** and nothing else moves. Otherwise the pill that it pushes out is the one that NOTES.md says.
- **Removing a pill, or changing its form, leaves the other pills alone.**
- **An edit forgets just the waiting pills that NOTES.md says it does.**
- **A switch loses nothing.** Each pill of the last edit is shown or waiting as many times as it was. After any switches with no edit, switching back restores the whole panel.
- **A switch shows as much as it can.** A pill is only left off the chart if no shelf has room for it as it is. No way of placing the pills as they are, once each, would leave fewer missing. The exception is the chart type that was last edited, which comes back as it was left.
- **Defaults only fill gaps.** They never move or set aside the person's own pills, and each goes on a shelf that lists it and would be short without it. A shelf isn't left short while it has room for a default that's off the chart, unless the panel has no pills or that chart type was last edited.
- **The query and the list of short shelves are exact.** The query asks for each distinct pill once and for nothing else, and each short shelf is listed with the right number.
- **`Panel.new` refuses a need that's empty or that its shelf can't meet,** and a default that isn't a field or could never count there.
- **No call panics or loops forever.** That says nothing about time or memory, which are covered below.

## What's only tested
- Where several results would keep those promises, the choice among them is only tested. That includes which free shelf a pill goes to, which form a conversion takes, which pills are set aside and for which shelf, which defaults are brought, and the order on a shelf after a switch. So is converting a pill only as a last resort.
- Other pills may move over to make room. It's proved that none is lost, but only tested that room is found whenever there is some, and with the fewest moves.
- The proofs take as given which role each form has, which forms suit each kind of field, and which levels are coarser. Just where a level lands, and which drags are out of order, are only tested.
- All wording is only tested. So are the reason that a refusal gives, which departure `changes()` pairs with which arrival, and a query's titles and shelf names.
- It's only tested that a valid description is accepted, and that a saved report can be reopened.

Besides examples, the tests play random sessions on random panels. They check the rules after each gesture, and compare each result with a slow, plain model of the whole panel in tests/model.tests.

## Time and memory
A switch onto large shelves that fill up is slow, since the time grows with the square of their capacity. Switching 250 pills onto two shelves of 25 takes about 20 ms, but 1,000 onto two shelves of 250 takes about 7 s.

Switching 200 pills onto ten shelves that each need and hold three takes about 10 ms. Long lists of defaults add to that, so it's about 60 ms with 67 on each of those shelves. Bringing 1,000 defaults takes about 10 ms.

A field with thousands of `forms` is costly in both time and memory, which grow with the square of their number. With 1,000 band widths, a double-click's preview takes about 8 ms and 28 MB. With 10,000 it takes about 2 s and 2.6 GB.

## If your code must not panic
The names and positions that you pass are checked at run time, and refused if they're wrong. Some of the package's own indexes are still tested as it runs, though they're proved never to fail. Stet doesn't carry those proofs into your `must not panic`, so use `must only panic explicitly` in the code that calls this package.
