// What a chart still needs before it can be drawn.

import ./forms { Role }
import ./layout { Layout }

// A short shelf, the roles that count on it, and how many more such pills it needs.
pub data Missing { shelf: Text, roles: List<Role>, count: Int }

Missing is Shown {
  fn text(self) -> Text {
    nouns = @roles.map(role => if @count == 1 { role.singular } else { role.plural })
    "{@shelf} needs {@count} more {nouns.join(" or ")}"
  }
}

pub fn missing_from(layout: Layout) -> List<Missing> {
  layout.shelves.filter(shelf => shelf.lack() > 0).map(shelf => Missing {
    shelf: shelf.rule.name,
    roles: shelf.rule.needed_roles(),
    count: shelf.lack(),
  })
}
