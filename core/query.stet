// Describes the data that a layout needs, for the caller to turn into SQL or any other request.

import json { Json }
import ./forms { Form }
import ./layout { Layout, Placed }

// One column of the answer, and the shelves that show it.
pub data Column { field: Text, form: Form, title: Text, shelves: List<Text> }

// The answer has a row for each combination of the groups, with the measures worked out for each.
// Both lists are in the order of the shelves.
pub data Query { groups: List<Column>, measures: List<Column> }

Query is Json

Query is Shown {
  fn text(self) -> Text {
    groups = @groups.map(column => column.title).join(", ")
    measures = @measures.map(column => column.title).join(", ")
    if @groups.is_empty() {
      measures
    } else if @measures.is_empty() {
      groups
    } else {
      "{measures} by {groups}"
    }
  }
}

// Whether the query asks for everything on the shelves, once each, and for nothing else.
pub spec fn asks_for(query: Query, layout: Layout) -> Bool {
  covers(query.groups, layout.placements().filter(placed => placed.pill.form is not :summary(_)))
    and covers(
      query.measures,
      layout.placements().filter(placed => placed.pill.form is :summary(_)),
    )
}

pub fn query_for(layout: Layout) -> Query {
  claim asks_for(result, layout)

  placements = layout.placements()
  Query {
    groups: columns_for(placements.filter(placed => placed.pill.role() != :measure)),
    measures: columns_for(placements.filter(placed => placed.pill.role() == :measure)),
  }
}

fn Column.is_for(self, placed: Placed) -> Bool {
  @field == placed.pill.field.name and @form == placed.pill.form
}

// Whether there's just one column for each of the pills, and none for anything else.
spec fn covers(columns: [Column], placements: [Placed]) -> Bool {
  (every placed in placements {
    any column in columns { column.is_for(placed) }
  })
    and (every column in columns {
      any placed in placements { column.is_for(placed) }
    })
    and every i in 0..columns.size {
      every j in 0..i {
        columns[i].field != columns[j].field or columns[i].form != columns[j].form
      }
    }
}

fn columns_for(placements: [Placed]) -> List<Column> {
  claim covers(result, placements)

  var columns = List<Column>()
  for placed in placements {
    if columns.find_where(column => column.is_for(placed)) is some(at) {
      columns[at].shelves.push(placed.shelf)
    } else {
      pill = placed.pill
      columns.push(Column {
        field: pill.field.name,
        form: pill.form,
        title: "{pill}",
        shelves: [placed.shelf],
      })
    }
  }

  columns
}
