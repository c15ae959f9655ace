# Reviews

## 2027-01-09, of commit 2a3a5aa
Tried from a separate project that imports the package: README's example; 60,000 random sessions of 12 gestures on seven chart types with defaults, watching each pill's places, the order on shelves and switching back; empty and odd names, extreme positions and needs, and a chart type with no shelves; a query to JSON and back; and timings with up to 1,000 pills, 50 shelves, 5,000 defaults and 100,000 fields. That found one small bug, and none in defaults.

The examples use the fields and chart types of the ticket "Fill a short shelf with its usual field", and each starts with an empty panel on bar. Pie has color (a category or measure, needs a category, default segment) and size (a measure, needed).

### Bug: a pill on two shelves can lose one of its places, with no warning
**Input**
1. Double-click revenue and segment, and drop segment on color too. Segment is on columns and color.
2. Switch to pivot, and change revenue to Average. Segment is on columns, and waits for color.
3. Switch to line, and change revenue back to Sum.
4. Switch to bar.

**Right answer.** After step 3, segment is on color and waits for columns. After step 4, it's on both columns and color. Nobody took it off either, and NOTES.md says that in a switch "what's left is set aside". That's what happens if step 2 is left out, or if line's color needs a category. Leaving out step 3 keeps both places too.

**What it did.** After step 3, segment is on color and nothing is set aside. After step 4, columns has only Year of ordered, and segment is only on color. No preview listed anything as forgotten. The random sessions lost a place in this way in 197 switches. No claim rules it out, since the pill itself is still on the chart.

### For the owner to decide
Each of these follows a ticket or NOTES.md, so none is counted as a bug.
- **Replacing a default date adds a measure that nobody asked for.** Double-click revenue and segment, switch to line, and drop another date on columns. The default Year of ordered is displaced like any pill, and becomes Count of ordered on rows, beside revenue. The preview says so. Should a default that's replaced just go?
- **A spare measure can keep a default out.** On pivot, double-click revenue and profit, and switch to pie. Profit takes color, so segment isn't brought, and "color needs 1 more category". With revenue alone, the pie is complete.
- **The chart type that was last edited gets no defaults** (NOTES.md's open question). Switch to line, double-click revenue, and switch to bar, pie and line. Bar and pie get theirs, but line still "needs 1 more date", though no date was ever taken off.
- **Dropping a default's field on its shelf doesn't keep it.** With the default Year of ordered on line, dropping ordered on columns changes nothing, so it isn't an edit. The date stays behind on a switch to pivot.
- **A swap can turn Sum into Average.** On pivot, drop revenue on values and on rows, and drag its bins onto Sum of revenue. The bins are still on rows, and values has Average of revenue in place of Sum. The preview says so.
- **NOTES.md misstates the choice among free shelves.** It puts a short shelf right after one that needs no conversion. But give a date the forms Year, `:each_value` and Count, and double-click it on a chart with color (a category) and size (a measure, needed). It goes on color, and size stays short. The ticket on needs has the role chosen first, so it's the note that seems wrong.
- **Long lists of defaults slow a switch, even if none is brought.** 200 pills onto ten shelves that each need and hold three took 16 ms with no defaults, 0.8 s with 1,000 on each shelf, and 5.7 s with 5,000. The other gap that README.md names is as it says: 1,000 pills onto two shelves of 250 took 9 s.

## 2027-01-09, of commit 5421708
This looked where the review above didn't, again from a separate project that imports the package:
- 230,000 random sessions of 25 gestures, on the ticket's chart types and on random ones. After each gesture I reopened the report as README.md says, compared `changes()` with what was dragged, and searched by brute force for a short chain of moves that would have kept a pill that was lost or set aside. Every report reopened, and no such chain was missed. Each chart type also had a twin with the same shelves, to switch to.
- Drags among levels, swapping there and back, the wording of refusals, and applying a preview twice or to another panel.
- 2,000 sessions built natively, as JavaScript and as WebAssembly, which all printed the same. README's example also passes a release under `must only panic explicitly`.
- Timings of drops, swaps, reorders and switches with 2,000 pills and a hierarchy of 1,000 levels, where the slowest preview took 0.12 s, and of a field with up to 10,000 forms.

That found one small bug. The examples are set up as in the review above.

### Bug: a switch can move a pill's second place to a shelf of another name
**Input.** Add the chart type dots, with no needs: columns (a category), color (a category or measure) and shape (a category).
1. Double-click revenue and segment, and drop segment on color too. Segment is on columns and color.
2. Switch to dots.
3. Change revenue to Average, and switch to bar.

**Right answer.** NOTES.md says that a pill on two shelves "keeps its second place only on a shelf of the same name". So after step 2, segment isn't on shape: it either stays on color or waits for color. After step 3, it's on columns and color again. That's what happens if dots' color takes only measures.

**What it did.** Step 2 put segment on columns and shape, and revenue on color. After step 3, bar's color is empty, and segment waits for shape, which bar doesn't have. The previews did list the move and the removal. If the owner wants second places to move over like other pills, it's NOTES.md that has to change.

### For the owner to decide
None of these breaks a rule in a ticket or NOTES.md, so none is counted as a bug.
- **A pill that I removed can come back.** On bar, put revenue on rows and size, and Average of revenue on color. Switch to line, remove Sum of revenue, and switch to bar. Sum of revenue is on size again, since it went on waiting while Average was on show. Should removing a pill forget its own second place?
- **A preview can describe a default as one of my pills, converted.** On bar, drop ordered on rows and on color, and switch to line. The preview says "Move Count of ordered from color to columns, as Year of ordered". In fact Year is the default, and Count of ordered waits for color. README.md names this pairing as only tested.
- **A complete chart can change on a switch to one with the same shelves.** Take two chart types with size and color (each a measure, needed) and label (a measure). Put revenue on size and color, and profit on label, and switch. Profit moves to color, label is empty, and revenue waits for color, since needs use each pill once.
- **Dragging a field onto its own count changes what's counted.** On bar, drop country on size, switch to treemap, and drag country from levels to size. It's reported as a swap, but country stays on levels, and Count of country becomes Distinct count. The preview says so. It's akin to Sum becoming Average, above.
- **`:field_as` doesn't move a pill between axes, though `:field` does.** With Year of ordered on pivot's rows, dropping ordered on columns moves it. Dropping it as Year is refused: "Year of ordered is already on rows." That matters to a builder whose field list shows each period.
- **A field with thousands of forms is costly.** A box for any band width needs every width in the field's `forms`. With 1,000 widths, the slowest preview (a double-click) took 8 ms and the program used 28 MB. With 3,000 it was 0.14 s and 240 MB, and with 10,000 it was 1.8 s and 2.6 GB.
- **A role that's listed twice is said twice,** as in "needs 1 more measure or measure". `Panel.new` accepts that description.
