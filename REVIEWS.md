# Reviews

## 2027-01-09, of commit 2a3a5aa
Tried from a separate project that imports the package: README's example; 60,000 random sessions of 12 gestures on seven chart types with defaults, watching each pill's places, the order on shelves and switching back; empty and odd names, extreme positions and needs, and a chart type with no shelves; a query to JSON and back; and timings with up to 1,000 pills, 50 shelves, 5,000 defaults and 100,000 fields. That found one small bug, and none in defaults.

The examples use the fields and chart types of the ticket "Fill a short shelf with its usual field", and each starts with an empty panel on bar. Pie has color (a category or measure, needs a category, default segment) and size (a measure, needed).

### Bug: a pill on two shelves can lose one of its places, with no warning
**Input**
1. Double-click revenue and segment, and drop segment on color too. Segment is on columns and color.
2. Switch to pivot, and change revenue to Average. Segment is on columns, and waits for color.
3. Switch to line, and change revenue back to Sum.
4. Switch to bar.

**Right answer.** After step 3, segment is on color and waits for columns. After step 4, it's on both columns and color. Nobody took it off either, and NOTES.md says that in a switch "what's left is set aside". That's what happens if step 2 is left out, or if line's color needs a category. Leaving out step 3 keeps both places too.

**What it did.** After step 3, segment is on color and nothing is set aside. After step 4, columns has only Year of ordered, and segment is only on color. No preview listed anything as forgotten. The random sessions lost a place in this way in 197 switches. No claim rules it out, since the pill itself is still on the chart.

### For the owner to decide
Each of these follows a ticket or NOTES.md, so none is counted as a bug.
- **Replacing a default date adds a measure that nobody asked for.** Double-click revenue and segment, switch to line, and drop another date on columns. The default Year of ordered is displaced like any pill, and becomes Count of ordered on rows, beside revenue. The preview says so. Should a default that's replaced just go?
- **A spare measure can keep a default out.** On pivot, double-click revenue and profit, and switch to pie. Profit takes color, so segment isn't brought, and "color needs 1 more category". With revenue alone, the pie is complete.
- **The chart type that was last edited gets no defaults** (NOTES.md's open question). Switch to line, double-click revenue, and switch to bar, pie and line. Bar and pie get theirs, but line still "needs 1 more date", though no date was ever taken off.
- **Dropping a default's field on its shelf doesn't keep it.** With the default Year of ordered on line, dropping ordered on columns changes nothing, so it isn't an edit. The date stays behind on a switch to pivot.
- **A swap can turn Sum into Average.** On pivot, drop revenue on values and on rows, and drag its bins onto Sum of revenue. The bins are still on rows, and values has Average of revenue in place of Sum. The preview says so.
- **NOTES.md misstates the choice among free shelves.** It puts a short shelf right after one that needs no conversion. But give a date the forms Year, `:each_value` and Count, and double-click it on a chart with color (a category) and size (a measure, needed). It goes on color, and size stays short. The ticket on needs has the role chosen first, so it's the note that seems wrong.
- **Long lists of defaults slow a switch, even if none is brought.** 200 pills onto ten shelves that each need and hold three took 16 ms with no defaults, 0.8 s with 1,000 on each shelf, and 5.7 s with 5,000. The other gap that README.md names is as it says: 1,000 pills onto two shelves of 250 took 9 s.
