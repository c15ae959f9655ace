// Why a gesture can't be carried out. Its text is a sentence for the person who made the gesture.

import ./forms { Role }
import ./pills { Pill }

pub type Refusal =
  | unsuitable(pill: Pill, shelf: Text, accepts: List<Role>)
  | already_there(pill: Pill, shelf: Text)

Refusal is Shown {
  fn text(self) -> Text {
    match self {
      :unsuitable(pill, shelf, accepts) =>
        "{pill} can't go on {shelf}, which takes {accepts.map(role => role.plural).join(" or ")}."
      :already_there(pill, shelf) => "{pill} is already on {shelf}."
    }
  }
}
