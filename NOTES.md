# Notes
These use the terms that README.md explains. "I" is the person who builds a chart. A pill's *places* are the shelves that it's on or is waiting for. A field's *groupings* are its category and time pills, and its *summaries* are its measures.

## Rules that must always hold
1. A gesture does exactly what its preview showed. No field leaves a shelf, and no waiting pill is forgotten, unless the preview listed it, and each one that's listed as forgotten is.
2. A panel's shelves and fields are those that the developer described. No shelf ever holds more than its capacity, or a field that doesn't suit it.
3. A pill that I drag from a shelf is never converted to replace a pill of its own field.
4. Any other drop that its shelf can take is accepted, unless it would upset a hierarchy's order. It lands on that shelf, and the preview's action and landing are true of the result.
5. A field that I double-click goes to a free suitable shelf, if there is one, and nothing else moves.
6. A field that's pushed out is only lost if no other shelf has room for it. The one exception is a default that the first edit after a switch pushes out.
7. Moving pills over to make room never leaves any shelf missing more.
8. Removing a pill, or changing its form, leaves the other pills alone. A pill that I've just removed is either still on another shelf, or isn't waiting for any.
9. Adding or removing a summary of a field never, in itself, forgets a grouping of that field, nor the other way round.
10. If I switch chart type and straight back, everything is where I left it.
11. A switch reaches the chart type that I asked for, and each pill of my last edit then has as many places as it had, in the form that it had.
12. After a switch to any chart type but the last edited, no way of placing my pills as they are, once each, would leave fewer missing.
13. The only new field that a switch ever shows is a default, on a shelf that lists it and would otherwise be short. A default never moves, pushes out or sets aside one of my own pills.
14. No pill is listed as set aside from a shelf that it's on, or listed twice for one shelf.
15. A shelf is listed as missing pills just when it's short, and by the right number.
16. The query asks for everything on the shelves, once each, and for nothing else.
17. No gesture makes the package panic or loop forever.

## Other rules
### Dropping
- A pill is converted only if its shelf doesn't accept its role, and then takes the first of its field's forms that can go there. A `:field_as` drop is never converted.
- A drop or a double-click reports `converted_from` just when the pill lands in another role than it began in. A field from the list begins in its best form. A change of form reports the pill as it was.
- A field from the list comes in the first of its forms that the shelf accepts, whatever other forms of it are on the chart. If that pill is on another axis, it moves from there. If it's already on this shelf, the field comes in its next form of the same role (Year, then Quarter; Sum, then Average), if there's one and there's room for it. Otherwise, or if it's dropped on a pill, the pill that's there is the one that's dragged.
- Any other drop, or change of form, that would put a pill twice on one shelf or on two axes is refused.
- A pill that's dropped on its own shelf, and not in a gap or on a pill, stays where it is. Any other drop on a shelf as a whole aims at its end.
- A drop on a pill replaces it, even if the shelf has room. Any other drop on a full shelf pushes out the last pill.
- An insert adds one pill, a move moves one, and a reorder changes the order of one shelf. A swap changes the places, and perhaps the forms, of two pills. A replace takes one pill off the target shelf, and every other pill stays on the chart.
- A drag that rule 3 refuses names the pill that it would have replaced: "Sum of revenue is already on values."

### Finding a shelf
- A pill that's pushed out tries these in order: the place that the dragged pill left; a free shelf; a full shelf whose pills can move over unconverted; the place that was left, converted; a free shelf, converted. If none will do, it's removed, and isn't set aside.
- It only tries the first of those if it's repeated on another shelf, or if it's a default that no edit has followed. It doesn't try the last if its field is on the chart in another form.
- When pills move over, as few move as possible. The first shelf that's listed is tried first, starting with its last pill.
- Among free shelves, the role is chosen first: the pill's own, or else that of the first of its field's forms that one of them can take. For that role, a short shelf on which the pill counts comes first, then one that holds the same hierarchy, then an empty one, and then the first that's listed.

### Double-clicking
- A free shelf is suitable even if the field has to be converted for it. So region becomes Count of region on a free size shelf before it pushes anything off color.
- A field that's already on the chart is added again if a free shelf can take it, in another form if need be. If none can, it's refused.
- With no free shelf, any other field comes in its best form that some shelf accepts, even if another would leave fewer pills missing. It pushes out the last pill of one of the shelves that accept that form. First comes the pill whose replacement leaves the fewest missing, before it finds a new shelf, then one in another role than its own field's best form, whoever chose that, then one in the same role as the arriving pill, and then the first shelf that's listed.

### Hierarchies
- Levels may be on different shelves, as with country on rows and city on color, and a small chart type may keep city and set country aside.
- A field's periods, bins and bands come before its `:each_value`, and summaries have no order.
- A pill that arrives on a shelf, however it came, lands as near to where it was aimed as its hierarchy allows.
- A level that's dragged along its shelf takes with it the levels that it can't pass. If nothing else is in its way, or if a swap would upset the order, it's refused.

### Switching chart type
The chart type that was last edited comes back as it was left, with no defaults, even by way of several others. Any other is worked out from the last edit in four steps.

1. **Needs are met, with the pills as they are.** The pills choose in three groups, each in its old order: those on shelves that had needs, the others on show, and those set aside. Within a group, first each pill that counts on a short shelf of its old shelf's name stays there. Then each other pill takes the first short shelf on which it counts. A choice is skipped if it would lower the number of needed places that can be filled in all.
2. **The other pills are placed as they are,** first those on show and then those set aside, after the needed pills on each shelf. Pills stay on shelves of the same name if they can. The rest, in the order of their old shelves, take a free shelf or have others move over. What's left is set aside.
3. **A pill whose field isn't on show is converted** for a free shelf. No other pill is, even if that leaves a shelf short. On a chart type with any need, it's only converted to count on a short shelf. The original is set aside too, in the order that it would have had unconverted.
4. **The short shelves take their defaults,** in order, unless the panel has no pills at all. Each shelf takes them in order, after its other pills, until it's no longer short, is full or has none left. A default comes in the first of its field's forms that counts there. If that pill is already on any shelf, the default is skipped, and no other form is tried.

A pill with several places follows these rules too.
- Meeting needs uses it once, and it has a turn for each place until it lands. Its other places are only kept on shelves of the same name, even if that sets another pill aside, and from there it may move over to make room.
- If it lands, or ends the switch, on the shelf of one of its places, it has stayed there, even if it moved over to get there. Otherwise it has left the place whose turn it was.
- If it takes a shelf that it would have waited for, the place that it left waits instead, in that place's old order. If it left several, they go with its new shelves in order, as in a preview's changes.

### Edits, and what they forget
- Defaults stay behind on the next switch, and aren't set aside. An edit makes them my own pills, and clearing what's set aside is an edit. A gesture that changes nothing isn't.
- An edit may leave a shelf short. Nothing moves to fill it, and no default is brought. Waiting pills only return on a switch, even if an edit makes room for them.
- An edit forgets all of a field's waiting groupings when it puts that field's first grouping on the chart, or takes its last one off. The whole chart is compared, before and after, so a pill that's pushed out or converted counts too. The same goes, separately, for its summaries. Apart from that, rule 8 and clearing, nothing is forgotten.
- A pill that an edit puts back on its own shelf stops waiting, and doesn't count as forgotten. Those that are forgotten are listed in the order that they're set aside, and a switch lists none.

### Descriptions and queries
- A field is in at most one hierarchy. A need is refused if it's below 1, is above the capacity, has no roles, or has a role that its shelf doesn't accept.
- A shelf or a need may list a role twice. A short shelf's sentence, like a refusal's, names each role once, in the order first listed.
- Short shelves are listed in the chart type's order.
- A period is a span on the calendar, such as March 2026, and not a part of a date, such as March of any year.
