# shelves

A Stet package that runs the field-dragging panel of a chart or pivot builder. You describe the fields, their hierarchies and what each shelf accepts. It previews each drop, converts a field when its shelf needs that, finds homes for displaced fields and carries the arrangement across chart types. You draw the result: it has no UI and uses no ports.

Add it to your project with `stet add PATH/TO/THIS/FOLDER acme/shelves`. For a longer tour, run `stet run demo/main.stet` here.

```stet
import acme/shelves { ChartType, Field, Need, Panel, ShelfRule }

fn main() {
  fields = [
    Field { name: "country", kind: :category },
    Field { name: "city", kind: :category },
    Field { name: "ordered", kind: :date },
    Field { name: "revenue", kind: :number },
  ]

  columns = ShelfRule { name: "columns", accepts: [:category, :time], capacity: 1, is_axis: true }
  a_measure = Need { count: 1, roles: [:measure] }
  rows = ShelfRule { name: "rows", accepts: [:measure], is_axis: true, need: a_measure }
  color = ShelfRule { name: "color", accepts: [:category], capacity: 1 }
  bar = ChartType { name: "bar", shelves: [columns, rows, color] }
  a_date = Need { count: 1, roles: [:time], defaults: ["ordered"] }
  timeline = ShelfRule { ..columns, accepts: [:time], need: a_date }
  line = ChartType { name: "line", shelves: [timeline, rows, color] }
  var panel = Panel.new(fields, [["country", "city"]], [bar, line])
  for missing in panel.missing() { Console.print("{missing}") }
  panel.perform(:double_click("revenue"))
  panel.perform(:double_click("country"))

  // While the pointer hovers, show the preview or the reason for a refusal.
  preview = panel.preview(:drop(:field("city"), :shelf("columns"))) catch refusal {
    Console.print("{refusal}")
    return
  }

  for change in preview.changes() { Console.print("{change}") }
  for forgotten in preview.forgotten() { Console.print("{forgotten}") }

  // When it's let go, apply that same preview.
  panel.apply(preview)
  Console.print("{panel.query()}")

  // A line chart needs a date, so the switch brings its default.
  panel.perform(:switch_chart("line"))
  Console.print("{panel.query()}")
}
```
```text
rows needs 1 more measure
Add city to columns
Move country from columns to color
Sum of revenue by city, country
Sum of revenue by Year of ordered, country
```

## Describing a panel
A field on a shelf is a *pill*: the field in one *form*. Each form has a *role*, and a shelf lists the roles that it accepts.

| Form | Role | For which kinds of field |
|-|-|-|
| `:each_value` | `:category` | any |
| `:bins(count)`, `:bands(width)` | `:category` | numbers |
| `:period(:year)`, and so on down to `:hour` | `:time` | dates |
| `:summary(:count)`, `:summary(:distinct_count)` | `:measure` | any |
| `:summary(:sum)`, and `:average`, `:median`, `:minimum`, `:maximum` | `:measure` | numbers |

By default a category is counted when a measure is needed, a date starts as its year, and a number is summed, or put in 10 bins when a category is needed. A field only takes its `allowed_forms()`, and the usual ones are fewer than the table's: a date has no week, hour or `:each_value`, and a number no bands or `:each_value`. To choose otherwise, list a field's `forms`, best first. A hierarchy lists field names from coarse to fine, and they keep that order when they share a shelf. A pill can be on only one shelf that `is_axis`.

A shelf may have a `need`: how many pills, and which of its roles count. It's *short* while it holds fewer such pills. Double-clicked and displaced pills prefer a short shelf on which they count. A switch meets the new chart type's needs before it carries the other pills, and on a chart type with any need it only converts a pill for a short shelf. `Panel.new` refuses a need that's below 1, is above the capacity, has no roles, or has a role that its shelf doesn't accept.

A need may list `defaults`: field names, best first. If a switch leaves the shelf short after carrying and converting your own pills, the shelf takes its defaults in order while it's short and has room. Each comes in the first of its field's forms that counts there, and is skipped if that pill is already on the chart. Defaults stay behind on the next switch, unless you edit the chart first, which makes them pills like the rest. If that first edit pushes a default out, it takes the place that the dragged pill left if it can go there unconverted, and is otherwise removed, even if another shelf has room. An edit never brings one, a panel with no pills gets none, and the chart type that was last edited comes back as it was left. `Panel.new` refuses a default that isn't a field, or has no form that counts on its shelf.

## Using it
| Gesture | What it does |
|-|-|
| `:drop(source, target)` | Drags `:field(name)`, `:field_as(name, form)` or `:pill(shelf, index)` to `:shelf(name)`, `:gap(shelf, index)` or `:pill(shelf, index)`. It's refused if a pill from another shelf would have to be converted, and would replace a pill of its own field. |
| `:double_click(field)` | Puts a field on the best shelf for it. |
| `:remove(shelf, index)` | Takes a pill off. If it's then on no shelf, it's forgotten wherever it's set aside. |
| `:change_form(shelf, index, form)` | Gives a pill another of its field's `allowed_forms()`. |
| `:switch_chart(name)` | Carries the pills to another chart type. Those that don't fit as they are, even if they're shown converted, are set aside until a switch finds room for them. Shelves that are still short take their defaults. |
| `:clear_set_aside` | Forgets the pills that are set aside. |

- `panel.preview(gesture)` returns a Preview, or fails with a Refusal, whose text is a sentence for the user. A Preview has the `action` (insert, move, swap, replace and so on), the `landing` (where the dragged pill ends up, and what it was converted from) and the `changes()`.
- `preview.forgotten()` lists the set-aside pills that an edit would forget, in the order that they're set aside. Show them beside the changes: each has its `placed` pill and shelf, and its text is a sentence such as "Forget Month of ordered, set aside from columns". Clearing lists them all, and a switch lists none.
- `panel.apply(preview)` carries it out, or fails with `:stale_preview` if the panel has changed. `panel.perform(gesture)` does both steps.
- A panel and a preview each have `layout()`, `set_aside()` and `query()`. A query lists the groups and measures to fetch, and can be written as JSON.
- They each have `missing()` too, which lists the short shelves in order. Each has its `shelf`, the `roles` that count and the `count` that's still needed, and its text is a sentence such as "columns needs 2 more categories or dates". An edit that leaves a shelf short is accepted.
- A panel is a plain value, so keep a copy for undo. To reopen a saved report, switch an empty panel to its chart type, and drop each pill with `:field_as`. That restores the shelves, but not what was set aside.

NOTES.md has the finer rules, such as which home a displaced pill prefers.

## What's proved
`Panel.preview` in core/panel.stet has most of these claims, and core/outcomes.stet, core/needs.stet and core/defaults.stet define most of their terms.

Here an *edit* is any gesture that changes the panel, other than a switch. *Levels* are pills that have to keep their order on a shelf: the fields of a hierarchy, and also the coarser and finer groupings of one field, such as a date's Year and Month.

**Safety**
- No call panics or loops forever, whatever description or gesture it's given. That says nothing about time or memory.
- A panel's shelves are those that you described for its chart type, and every pill is one of your fields.
- No shelf exceeds its capacity, or holds a role that it doesn't accept or a form that its field doesn't allow. No pill is twice on one shelf, or on two axes.
- No pill is listed as set aside from a shelf that it's on, or listed twice for one shelf.

**Previews**
- Applying a preview gives exactly the shelves that it showed. It's never refused while the panel is unchanged, and a refusal changes nothing. `perform` does the same as previewing and applying.
- A preview's changes name every pill that leaves a shelf or arrives on one, and no others. Its action is `:nothing` just when the panel would stay as it is.
- An edit's preview lists as forgotten just the pills that would stop waiting without being back on their shelf, in the order that they're set aside. Clearing lists them all, and a switch lists none.
- The query has one column for each distinct pill on the shelves, and no others.

**Needs**
- A panel and a preview list just the short shelves, in order, each with its need's roles and the right number.
- After a switch to any chart type but the last edited, no way of placing the last edit's pills (shown or set aside) as they are, once each, would leave fewer missing.
- After a drop or a double-click, no shelf is missing more, apart from the one that the pill landed on and any that it was dragged from.
- No description is accepted with a need that's below 1, is above the capacity, has no roles, or has a role that its shelf doesn't accept.

**Defaults**
- A switch places your own pills first. Adding defaults then leaves each of those on its shelf and in its order, and doesn't change what's set aside.
- A default only goes on a shelf that lists it and would be short without it. It comes in the first of its field's forms that counts there, and never repeats one of your own pills on the chart.
- A switch only leaves a shelf short if it's full, or each of its defaults is on the chart in that form. The exceptions get no defaults at all: the chart type that was last edited, and a panel with no pills.
- If the first edit after a switch pushes out one of that switch's defaults, it takes the place that the dragged pill left if it can as it is. Otherwise it's removed, and no other shelf gains anything. After any edit, no pill counts as a default.
- No description is accepted with a default that isn't a field, or has no form that counts on its shelf.

**Drops and double-clicks**
- A drop is accepted if its source and target exist and the shelf can take what's dragged without a duplicate, and is refused otherwise. There are two exceptions. A pill from another shelf is refused if it would have to be converted, and would replace a pill of its own field. On a shelf that holds two levels, dragging a pill along it, or dropping a field that's already there, may be refused as out of order.
- So a pill that's dragged from a shelf is never converted to replace a pill of its own field.
- What was dragged lands on the shelf that it was aimed at. It takes the position that it was aimed at too, unless it has to keep its order with a level there, or it was already there and was dropped on the shelf as a whole. A drop changes its role only if the shelf doesn't accept that role.
- The `landing` gives the pill's real shelf and position, and has a `converted_from` just when its role changed.
- The `action` is true of the shelves. An insert adds one pill and a move moves one, and nothing else changes. A reorder only changes the order of one shelf. A swap only changes the places, and perhaps the forms, of two pills. A replace takes one pill off the target shelf, and every other pill stays on the chart.
- A pill is only pushed out if the drop was on it, or if it's the last on a full shelf. Unless it's a default that no edit has followed, its field leaves the chart only if no other shelf has room for it, in a form that the shelf accepts and that wouldn't be a duplicate.
- If a shelf has room for a double-clicked field in such a form, the field is added and nothing else moves. If none has, it's accepted just when the field isn't on the chart and some shelf accepts one of its forms.
- With no free shelf, a double-clicked field comes in its best form that some shelf accepts, and replaces the last pill on such a shelf. It prefers the one that leaves the fewest pills missing, then a pill that's out of its field's best role (as Count of city is), then a pill in the same role as itself, and then the first shelf.
- So if some shelf ends with a measure, a double-clicked measure never costs the chart a category or date that's in its field's best role, unless replacing that leaves fewer missing.

**Other edits**
- Removing a pill, or changing its form, leaves every other pill on its shelf and in its order. A removal is accepted just when the pill exists, and a change of form just when the field allows the form and the shelf can take it.
- A pill that's just been removed is either still on another shelf, or isn't waiting for any.
- An edit forgets a field's waiting groupings (its category and time pills) when it puts that field's first grouping on the chart, or takes its last one off. The same goes, separately, for its summaries. Any other pill keeps waiting, unless it's put back on its shelf, it's removed from its last shelf, or the gesture is `:clear_set_aside`.
- So an edit that leaves a field's groupings on the chart as they are forgets none of those that are waiting, whatever it does to its summaries, nor the other way round.

**Switching chart type**
- A switch to any of your chart types is accepted, and reaches it. Every field of the last edit is still shown or set aside. Any other is a default, on a shelf that lists it and would be short without it, and is never set aside.
- Each pill of the last edit has as many places, shown or set aside, as it had then, in the form that it had.
- The chart type that was last edited comes back as it was left. Any other leaves a pill off the chart only if none of its shelves has room for it as it is.
- Those other chart types hide a whole field only if converting it wouldn't help either. With no needs, that means that no shelf has room for it in any form. With needs, it means that no short shelf has room for it in a form that counts there.
- After switching through any chart types with no edit, switching back restores the whole panel.

## What's only tested
- **The choice among allowed outcomes:** which form a conversion takes (apart from a double-click with no free shelf), which free shelf a double-clicked field goes to, which shelf a displaced or carried pill goes to, the order of your pills on a shelf after a switch, and which pills are set aside. That covers which pills meet which needs, which of a pill's two places is its second, and which of its old shelves it waits for. That a switch converts a pill only as a last resort, and on a chart type with needs only for a short shelf. That a displaced pill keeps its form when another shelf has room for it as it is.
- **The order of defaults:** which shelf chooses first, which defaults it takes when it needs only some, where on the shelf they go, and that two shelves don't take the same one. That your own pills are carried just as they would be if no defaults were listed.
- **Moving other pills over.** It's proved to lose none of them, but not to find room whenever that's possible. Nor is it proved that a replace moves as few as it can, that a pill on two shelves keeps both places in a replace, or that a drop which could be a swap isn't a replace.
- **Forms:** which role each has, which kinds of field it suits, and which are a kind's usual ones. The proofs take these as given.
- **Hierarchies:** which levels count as coarser, just where a level lands among its own, and which drags are out of order. In a reorder, that the other pills keep their order.
- **What's said:** which reason a refusal gives, which departure `changes()` pairs with which arrival, a query's titles and shelf names, and all wording.
- **Setting up:** that a valid description is accepted, which chart type, shelf and field a mistake names, and reopening a saved report.

Besides examples, the tests play random sessions with up to 12 fields, three hierarchies, four chart types and capacities up to 6 or none. They check the rules after each gesture, and compare each result with a plain model of the whole panel (tests/model.tests). The search for room is also compared with brute force.

A switch onto large shelves that fill up is slow, since the time grows with the square of their capacity: 250 pills onto two shelves of 25 take about 20 ms, and 1,000 onto two of 250 about 7 s. A switch of 200 pills onto ten shelves that each need and hold three takes about 10 ms, and test/large_switch.stet checks that it's under a second. Long lists of defaults add to that: about 60 ms with 67 on each of those shelves. Bringing 1,000 defaults takes about 10 ms (test/large_defaults.stet).

A field with thousands of `forms` is costly in time and memory, since both grow with the square of their number. With 1,000 band widths a double-click's preview takes about 8 ms and 28 MB, and with 10,000 about 2 s and 2.6 GB.

Names and positions that a caller passes are checked at run time, and refused. Some of the package's own indexes are still tested as it runs, though they're proved never to fail. Stet doesn't carry those proofs into an importer's `must not panic`, so use `must only panic explicitly` in the code that calls this package.
