# Notes

## Open questions
None.

## Rules that must always hold
1. A drop does exactly what its preview showed.
2. No shelf ever holds more than its capacity, or a field that doesn't suit it.
3. If I switch chart type and straight back, everything is where I left it.
4. A field that I double-click goes to a free suitable shelf, if there is one, and nothing else moves.
5. No field leaves a shelf without the preview saying so, and a field that's pushed out is only lost if no other shelf has room for it. The one exception is a default that the first edit after a switch pushes out.
6. The query asks for everything on the shelves, once each, and for nothing else.
7. A drop that its shelf can take is accepted, unless it would upset a hierarchy's order or break rule 20. It lands on that shelf, and the preview's action and landing are true of the result.
8. A panel's shelves and fields are those that the developer described.
9. A switch reaches the chart type that I asked for, and each pill of my last edit then has as many places, shown or waiting, as it had, in the form that it had.
10. Removing a pill, or changing its form, leaves the other pills alone.
11. No pill is listed as set aside from a shelf that it's on, or listed twice for one shelf.
12. Adding or removing a summary of a field never, in itself, forgets a grouping of that field, nor the other way round.
13. No edit forgets a set-aside pill unless its preview listed it, and each one listed is forgotten.
14. No gesture makes the package panic or loop forever.
15. After a switch to any chart type but the last edited, no way of placing my pills as they are, once each, would leave fewer missing.
16. A shelf is listed as missing pills just when it's short, and by the right number.
17. Moving pills over never leaves any shelf missing more.
18. A default never moves, pushes out or sets aside one of my own pills.
19. The only new field that a switch ever shows is a default, on a shelf that lists it and would otherwise be short.
20. A pill that I drag from a shelf is never converted to replace a pill of its own field.
21. A pill that I've just removed is either still on another shelf, or isn't waiting for any.

## Other rules
Needs
- An edit that leaves a shelf short is accepted, and nothing extra moves to fill it.
- A shelf or a need may list a role twice. A short shelf's sentence, like a refusal's, names each role once, in the order first listed.

Dropping
- A pill is converted only if its shelf doesn't accept its role. It then takes the first of its field's forms that can go there. A `:field_as` drop is never converted.
- A drop or a double-click reports `converted_from` just when the pill lands in another role than it began in. A field from the list begins in its best form. A change of form reports the pill as it was.
- A field from the list comes in the first of its forms that the shelf accepts. If that pill is already on the shelf, the field comes in its next form of the same role (Year, then Quarter; Sum, then Average), if there's one and there's room for it. Otherwise, or if it's dropped on a pill, the pill that's there is the one that's dragged.
- A field from the list is "already there" only in the form that the drop would give it. So dropping a date on a full shelf that ends with its Month replaces that with Year, and dropping it on another axis adds Year and leaves Month.
- If the shelf is an axis and that pill is on another, it moves from there. A pill that's dragged to where it would be a duplicate is refused.
- A pill that's dropped on its own shelf, and not in a gap or on a pill, stays where it is.
- A drop on a pill replaces it, even if the shelf has room. Any other drop on a full shelf pushes out the last pill.
- A drag that rule 20 refuses names the pill that it would have replaced: "Sum of revenue is already on values." A field from the list may still replace one of its own pills, and a displaced pill may still be converted.
- A displaced pill tries these in order: the place that the dragged pill left; a free shelf; a full shelf whose pills can move over unconverted, and leave no shelf missing more; the place that was left, converted; a free shelf, converted. Then it's removed, and isn't set aside.
- A displaced pill that's repeated on another shelf only tries the first of those, and one whose field is on the chart in another form doesn't try the last.
- When pills move over, as few move as possible. The first shelf that's listed is tried first, starting with its last pill.
- Among free shelves, the role is chosen first: the pill's own, or else that of the first of its field's forms that one of them can take. For that role, a short shelf on which the pill counts comes first, then one that holds the same hierarchy, then an empty one, and then the first that's listed.

Double-clicking
- A free shelf is suitable even if the field has to be converted for it. One that takes the field as it is comes first, but Region becomes Count of Region on a free size shelf before it pushes anything off color.
- A field that's already on the chart is added again if a free shelf can take it, in another form if need be. If none can, it's refused.
- With no free shelf, any other field comes in its best form that some shelf accepts, even if another would leave fewer pills missing. Among the shelves that accept that form, it goes by the last pill on each, which is the one that would be pushed out. First comes the one whose replacement leaves the fewest pills missing from the chart, before it finds a home, then a pill in another role than its own field's best form, whoever chose that, then one in the same role as the arriving pill, and then the first shelf that's listed.

Hierarchies
- A hierarchy only orders levels that share a shelf. They may be on different shelves, as with Country on rows and City on color, and a small chart type may keep City and set Country aside.
- A field is in at most one hierarchy. A date's periods keep their order like levels, a field's periods, bins and bands come before its `:each_value`, and summaries have no order.
- A level that arrives on a shelf lands as near to where it was dropped as its hierarchy allows.
- A level that's dragged along its shelf takes with it the levels that it can't pass. If nothing else is in its way, or if a swap would upset the order, it's refused.

Switching chart type
- Each chart type is worked out from the arrangement as it was last edited, so passing through a small one loses nothing. A gesture that changes nothing isn't an edit.
- Any chart type but the last edited meets its needs first, with the pills as they are. They choose in three groups, each in its old order: those on shelves that had needs, the others on show, and those set aside.
- Within a group, first each pill that counts on a short shelf of its old shelf's name stays there. Then each other pill takes the first short shelf on which it counts. A choice is skipped if it would lower the number of needed places that can be filled in all.
- Meeting needs uses each distinct pill once. One that had two places, shown or waiting, has a turn for each until it lands. If it lands on either's shelf, it has stayed there, and the other is its second place. Otherwise it has left the place whose turn it was.
- The remaining pills and second places are then carried by the rules below, and go after the needed pills on a shelf, as far as their hierarchies allow. So segment and Year become Year and segment on columns that need a date.
- Pills stay on shelves of the same name, the rest find homes as displaced pills do, and what's left is set aside. A pill that was on two shelves is only given its second place on a shelf of the same name. From there it may move over to make room, like any pill.
- A pill that ends a switch on the shelf of another of its places, shown or waiting, has stayed there, even if it moved over to get there. The place that it left waits, in that place's old order. If it left several, they go with its new shelves in order, as in a preview's changes.
- A smaller chart type keeps the pills that can stay on a shelf of the same name, and then goes by the order of the old shelves. So going from bar to a pie with no needs keeps the measure on size, and sets aside the one on rows. Revenue on two shelves that both remain keeps both, even if that sets Profit aside.
- Pills that were already set aside take part too. Every pill that fits as it is gets its shelf before any is converted, and otherwise those on show choose first.
- A switch only converts a pill whose field isn't on show, even if that leaves a shelf short. On a chart type with any need, it only does so to count on a short shelf with room.
- When a switch converts a pill, the original is set aside too, in the order that it would have had unconverted. It returns or is forgotten like any other.
- After an edit, a converted pill that's still on show is carried like any other. Pills that are set aside only return on a switch, even if an edit makes room for them.

Defaults
- A switch to any chart type but the last edited ends by filling the short shelves, in order. Each takes its defaults in order, until it's no longer short, is full or has none left. So a shelf that's full of pills that don't count stays short.
- The chart type that was last edited gets no defaults, even by way of several others. So a date that I took off a line chart stays off, until I edit another chart type and switch to line again.
- A default comes in the first of its field's forms that counts there. If that pill is already on any shelf, the default is skipped, and no other form is tried. Its field may be on the chart in another form.
- It goes after the shelf's other pills, as far as its hierarchy allows.
- A panel with no pills, shown or set aside, gets none, and an edit never brings one.
- If the first edit after a switch, a drop or a double-click, pushes out a default, that takes the place that the dragged pill left if it can go there unconverted. Otherwise it's removed. A default that only has to move over for another displaced pill does so like any other.
- Defaults stay behind on the next switch, and aren't set aside, unless the chart was edited first. Clearing pills that are set aside is an edit too.

Forgetting what's set aside
- A field's groupings are its category and time pills, and its summaries are its measures.
- An edit forgets all of a field's waiting groupings when it puts that field's first grouping on the chart, or takes its last one off. The whole chart is compared, before and after, so a pill that's pushed out or converted counts too. The same goes, separately, for its summaries.
- A removal also forgets the removed pill wherever it waits, if it's then on no shelf. A pill that's pushed out or given another form isn't forgotten for that.
- A pill that an edit puts back on its own shelf stops waiting, and doesn't count as forgotten.

Queries
- A period is a span on the calendar, such as March 2026, and not a part of a date, such as March of any year.
