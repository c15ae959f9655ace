// A slow, plain panel that follows README.md and NOTES.md. It shares no code with the package, so
// it has its own types in place of the package's:
//
//   Token    a Pill
//   Tag      a Placed, which is a pill and the name of a shelf
//   Row      a Shelf
//   Board    a Layout
//   View     a Layout and the pills that are set aside
//   Model    a Panel
//   Outcome  a Preview
//   Landed   a Landing

import shelves {
  Action, Form, Gesture, Layout, Missing, Panel, Pill, Role, ShelfRule, Source, Target,
}
import ./worlds { World, role_of }

pub data Token { field: Text, form: Form }
data Tag { shelf: Text, token: Token }
pub data Row { rule: ShelfRule, tokens: List<Token> = [] }

// `brought` is the pills that the last switch brought as defaults, until there's an edit.
pub data Board { rows: List<Row>, brought: List<Token> = [] }
pub data View { chart: Text, board: Board, aside: List<Tag> = [] }
pub data Model { edited: View, shown: View }

pub fn token(pill: Pill) -> Token { Token { field: pill.field.name, form: pill.form } }

pub fn board_of(layout: Layout) -> Board {
  Board {
    rows: layout.shelves.map(shelf => Row {
      rule: shelf.rule,
      tokens: shelf.pills.map(pill => token(pill)),
    }),
  }
}

pub fn view_of(panel: Panel) -> View {
  View {
    chart: panel.layout().chart,
    board: board_of(panel.layout()),
    aside: panel.set_aside().map(placed => Tag { shelf: placed.shelf, token: token(placed.pill) }),
  }
}

// What a gesture does. The index of the landing can be read off the board.
pub data Outcome { action: Action, board: Board, landed: Landed? = none }
pub data Landed { row: Int, token: Token, converted_from: Token? = none }

data Place { row: Int, index: Int }

fn Row.has_room(self) -> Bool { @tokens.size != @rule.capacity }

fn Row.accepts(self, it: Token) -> Bool { @rule.accepts.has(role_of(it.form)) }

// The roles that could fill each of the row's needed places that's still empty.
fn Row.empty_places(self) -> List<List<Role>> {
  need = @rule.need else return []
  var places = List.filled(need.count, need.roles)
  for it in @tokens {
    if need.roles.has(role_of(it.form)) { _ = places.pop() }
  }

  places
}

fn Row.wants(self, it: Token) -> Bool { @empty_places().any(roles => roles.has(role_of(it.form))) }

pub fn Board.empty_places(self) -> List<List<Role>> { @rows.flat_map(row => row.empty_places()) }

pub fn Board.missing(self) -> List<Missing> {
  @rows.filter_map(row => {
    places = row.empty_places()
    Missing { shelf: row.rule.name, roles: try places.first(), count: places.size }
  })
}

pub fn Board.has(self, it: Token) -> Bool { @rows.any(row => row.tokens.has(it)) }

pub fn Board.shows(self, field: Str) -> Bool {
  @rows.any(row => row.tokens.any(other => other.field == field))
}

fn Board.find_row(self, name: Str) -> Int? { @rows.find_where(row => row.rule.name == name) }

fn Board.find_place(self, name: Str, index: Int) -> Place? {
  row = try @find_row(name)
  if 0 <= index < @rows[row].tokens.size { Place { row, index } } else { none }
}

// The pill that this one would duplicate on the row.
fn Board.twin(self, row: Int, it: Token) -> Place? {
  for at, other in @rows {
    if at == row or (other.rule.is_axis and @rows[row].rule.is_axis) {
      if other.tokens.find(it) is some(index) { return Place { row: at, index } }
    }
  }

  none
}

fn Board.takes(self, row: Int, it: Token) -> Bool {
  @rows[row].accepts(it) and @twin(row, it) is none
}

fn variants(world: World, field: Str) -> List<Token> {
  world.forms_of(field).map(form => Token { field, form })
}

fn is_in_order(world: World, tokens: [Token]) -> Bool {
  range(tokens.size).all(at => not tokens[..at].any(other => world.comes_before(tokens[at], other)))
}

fn range(size: Int) -> List<Int> { List.filled_by(size, at => at) }

// Tries every gap, and takes the nearest that keeps the levels in order.
fn Board.with_token(self, world: World, row: Int, wanted: Int, it: Token) -> Board {
  tokens = @rows[row].tokens
  gaps =
    range(tokens.size + 1).filter(gap => is_in_order(world, tokens[..gap] + [it] + tokens[gap..]))
  var next = self
  next.rows[row].tokens.insert(gaps.min_by(gap => (gap - wanted).abs()) else panic("no gap"), it)
  next
}

fn Board.without(self, place: Place) -> Board {
  var next = self
  next.rows[place.row].tokens.remove(place.index)
  next
}

// The pill as it is, or if its role is wrong for the row, the first form that can go there.
fn Board.fitted(self, world: World, row: Int, it: Token) -> Token? {
  options = if @rows[row].accepts(it) { [it].map(x => x) } else { variants(world, it.field) }
  options.first_where(option => @takes(row, option))
}

// The best free row for one of these forms. Each role is tried on every row before the next is.
fn Board.free_place(self, world: World, options: [Token], closed: Int?) -> (Int, Token)? {
  for wanted in options {
    var found = List<(Int, Token)>()
    for at, row in @rows {
      if at == closed or not row.has_room() { continue }
      for option in options {
        if role_of(option.form) == role_of(wanted.form) and @takes(at, option) {
          found.push((at, option))
        }
      }
    }

    if found.is_empty() { continue }
    needed = found.filter(((at, it)) => @rows[at].wants(it))
    if not needed.is_empty() { found = needed }
    return found.first_where(
      ((at, it)) => @rows[at].tokens.any(other => world.are_related(it, other))
    )
      else found.first_where(((at, _)) => @rows[at].tokens.is_empty())
      else found[0]
  }

  none
}

fn Board.seated(self, world: World, options: [Token], closed: Int?) -> Board? {
  (row, it) = try @free_place(world, options, closed)
  @with_token(world, row, @rows[row].tokens.size, it)
}

// Tries every chain of no moves, then every chain of one move, and so on.
fn Board.seated_as_is(self, world: World, it: Token, closed: Int?) -> Board? {
  for moves in 0..@rows.size + @rows.count(row => row.rule.need is not none) {
    if @chain(world, it, closed, [], moves) is some(board) { return board }
  }

  none
}

// A chain may cross a row twice, with a pill that counts there and with one that doesn't.
fn Board.chain(
  self,
  world: World,
  it: Token,
  closed: Int?,
  used: [(Int, Bool)],
  moves: Int,
) -> Board? {
  if moves == 0 { return @seated(world, [it], closed) }
  for at, row in @rows {
    way = (at, row.rule.need is some(need) and need.roles.has(role_of(it.form)))
    if at == closed or used.has(way) or not @takes(at, it) { continue }
    for index, pushed in reverse row.tokens {
      next = @without(Place { row: at, index }).with_token(world, at, index, it)
      if next.rows[at].empty_places().size > row.empty_places().size { continue }
      if next.chain(world, pushed, closed, used + [way], moves - 1) is some(board) { return board }
    }
  }

  none
}

// Where a displaced pill goes, and whether that makes the drop a swap.
fn Board.rehomed(self, world: World, it: Token, closed: Int, left: Place?) -> (Action, Board) {
  if left is some(place) and @takes(place.row, it) {
    return (:swap, @with_token(world, place.row, place.index, it))
  }

  if @brought.has(it) or @has(it) { return (:replace, self) }
  if @seated_as_is(world, it, closed) is some(board) { return (:replace, board) }
  if left is some(place) and @fitted(world, place.row, it) is some(converted) {
    return (:swap, @with_token(world, place.row, place.index, converted))
  }

  if @shows(it.field) { return (:replace, self) }
  (:replace, @seated(world, variants(world, it.field), closed) else self)
}

// A pill only counts as converted if its role changed.
fn landed(row: Int, it: Token, original: Token) -> Landed {
  is_converted = role_of(it.form) != role_of(original.form)
  Landed { row, token: it, converted_from: if is_converted { original } else { none } }
}

fn Board.arrive(self, world: World, arrival: Landed, target: Target, left: Place?) -> Outcome? {
  row = arrival.row
  if not @takes(row, arrival.token) { return none }
  size = @rows[row].tokens.size
  wanted = if target is :gap(_, index) | :pill(_, index) { index } else { size }
  if @rows[row].has_room() and target is not :pill(_, _) {
    board = @with_token(world, row, wanted, arrival.token)
    return Outcome { action: if left is none { :insert } else { :move }, board, landed: arrival }
  }

  index = if target is :pill(_, _) { wanted } else { size - 1 }
  (action, board) = @without(Place { row, index })
    .with_token(world, row, min(wanted, index), arrival.token)
    .rehomed(world, @rows[row].tokens[index], row, left)
  Outcome { action, board, landed: arrival }
}

// Drags a pill along its row, one step at a time, picking up each level that it can't pass.
fn slide(world: World, tokens: [Token], from: Int, gap: Int) -> List<Token>? {
  dragged = tokens[from]
  is_forward = gap > from
  var held: List<Token> = [dragged], passed = List<Token>()
  in_the_way = if is_forward { copy tokens[from + 1..gap] } else { tokens[gap..from].reversed() }
  for other in in_the_way {
    is_blocked = world.comes_before(dragged, other) or world.comes_before(other, dragged)
    if is_blocked { held.push(other) } else { passed.push(other) }
  }

  if passed.is_empty() and held.size > 1 { return none }
  if is_forward { return tokens[..from] + passed + held + tokens[gap..] }
  tokens[..gap] + held.reversed() + passed.reversed() + tokens[from + 1..]
}

fn Row.replaced_at(self, target: Target) -> Token? {
  if target is :pill(_, index) {
    @tokens[index]
  } else if @has_room() {
    none
  } else {
    @tokens.last()
  }
}

fn Board.drag(self, world: World, from: Place, row: Int, target: Target) -> Outcome? {
  it = @rows[from.row].tokens[from.index]
  if from.row != row {
    rest = @without(from)
    fitted = try rest.fitted(world, row, it)
    if fitted != it and @rows[row].replaced_at(target)?.field == it.field { return none }
    return rest.arrive(world, landed(row, fitted, it), target, from)
  }

  var board = self
  match target {
    :shelf(_) => {}
    :gap(_, gap) => board.rows[row].tokens = try slide(world, @rows[row].tokens, from.index, gap)
    :pill(_, index) => {
      board.rows[row].tokens.swap(from.index, index)
      if not is_in_order(world, board.rows[row].tokens) { return none }
    }
  }

  action: Action = if target is :pill(_, _) { :swap } else { :reorder }
  Outcome { action, board, landed: Landed { row, token: it } }
}

fn Board.drop_field(self, world: World, field: Str, row: Int, target: Target) -> Outcome? {
  options = variants(world, field)
  it = try options.first_where(option => @rows[row].accepts(option))
  twin = @twin(row, it) else return @arrive(world, landed(row, it, options[0]), target, none)
  if twin.row == row and @rows[row].has_room() and target is not :pill(_, _) {
    for next in options {
      if role_of(next.form) == role_of(it.form) and @takes(row, next) {
        return @arrive(world, landed(row, next, options[0]), target, none)
      }
    }
  }

  @drag(world, twin, row, target)
}

fn Board.drop(self, world: World, source: Source, target: Target) -> Outcome? {
  row = try match target {
    :shelf(name) => @find_row(name)
    :gap(name, gap) => if gap == 0 { @find_row(name) } else { @find_place(name, gap - 1)?.row }
    :pill(name, index) => @find_place(name, index)?.row
  }

  match source {
    :field(field) => @drop_field(world, field, row, target)
    :field_as(field, form) => {
      if not world.forms_of(field).has(form) { return none }
      @arrive(world, Landed { row, token: Token { field, form } }, target, none)
    }
    :pill(name, index) => @drag(world, try @find_place(name, index), row, target)
  }
}

fn Board.double_click(self, world: World, field: Str) -> Outcome? {
  options = variants(world, field)
  if @free_place(world, options, none) is some((row, it)) {
    return @arrive(world, landed(row, it, options[0]), :shelf(@rows[row].rule.name), none)
  }

  if @shows(field) { return none }
  best = try options.first_where(option => @rows.any(row => row.accepts(option)))
  var rows = @rows.filter(row => row.accepts(best))
  fewest = rows.map(row => @missing_with_last(row, best)).min()
  rows.retain(row => @missing_with_last(row, best) == fewest)
  rows = preferring(rows, last => role_of(last.form) != role_of(world.forms_of(last.field)[0]))
  rows = preferring(rows, last => role_of(last.form) == role_of(best.form))
  @drop(world, :field(field), :shelf(rows[0].rule.name))
}

// How many pills the whole chart would be missing, with this one in place of the row's last.
fn Board.missing_with_last(self, row: Row, it: Token) -> Int {
  replaced = Row { ..row, tokens: row.tokens[..row.tokens.size - 1] + [it] }
  @rows.sum(other => (if other == row { replaced } else { other }).empty_places().size)
}

// The full rows whose last pill passes the test, or all of them if none does.
fn preferring(rows: [Row], is_preferred: fn(Token) -> Bool) -> List<Row> {
  preferred = rows.filter(row => is_preferred(row.tokens[row.tokens.size - 1]))
  if preferred.is_empty() { copy rows } else { preferred }
}

fn Board.change_form(self, world: World, place: Place, form: Form) -> Outcome? {
  before = @rows[place.row].tokens[place.index]
  it = Token { ..before, form }
  rest = @without(place)
  if not world.forms_of(it.field).has(form) or not rest.takes(place.row, it) { return none }
  Outcome {
    action: :change_form,
    board: rest.with_token(world, place.row, place.index, it),
    landed: Landed {
      row: place.row,
      token: it,
      converted_from: if it == before { none } else { before },
    },
  }
}

// What an edit does to the shelves, or none if it's refused.
fn Board.edited(self, world: World, gesture: Gesture) -> Outcome? {
  match gesture {
    :drop(source, target) => @drop(world, source, target)
    :double_click(field) => @double_click(world, field)
    :remove(name, index) => Outcome {
      action: :remove,
      board: @without(try @find_place(name, index)),
    }
    :change_form(name, index, form) => @change_form(world, try @find_place(name, index), form)
    :clear_set_aside => Outcome { action: :remove, board: self }
    :switch_chart(_) => panic("that isn't an edit")
  }
}

fn Board.tags(self) -> List<Tag> {
  @rows.flat_map(row => row.tokens.map(it => Tag { shelf: row.rule.name, token: it }))
}

// Gives each tag one try, and returns those that found no place.
fn Board.try_each(edit self, tags: [Tag], with_tag: fn(Board, Tag) -> Board?) -> List<Tag> {
  var left = List<Tag>()
  for tag in tags {
    if with_tag(self, tag) is some(board) { self = board } else { left.push(tag) }
  }

  left
}

// Pills stay on shelves of the same name, and then the others look for room as they are. Returns
// those that found none.
fn Board.settle(edit self, world: World, tags: [Tag]) -> List<Tag> {
  moving = @try_each(tags, (board, tag) => board.kept(world, tag))
  @try_each(moving, (board, tag) => {
    if board.has(tag.token) { none } else { board.seated_as_is(world, tag.token, none) }
  })
}

// On a chart with any need, a row only takes a converted pill in a role that it's short of.
fn Board.converted(self, world: World, field: Str) -> Board? {
  var choosy = copy self
  if @rows.any(row => row.rule.need is not none) {
    for edit row in choosy.rows {
      row.rule.accepts = row.empty_places().flat_map(roles => copy roles)
    }
  }

  (row, it) = try choosy.free_place(world, variants(world, field), none)
  @with_token(world, row, @rows[row].tokens.size, it)
}

fn Board.kept(self, world: World, tag: Tag) -> Board? {
  row = try @find_row(tag.shelf)
  if not @rows[row].has_room() or not @takes(row, tag.token) { return none }
  @with_token(world, row, @rows[row].tokens.size, tag.token)
}

// The fewest pills that could still be missing, once those that aren't on the board yet are placed.
// It tries every way, and keeps how many pills of each role each way has left.
pub fn Board.fewest_missing(self, tokens: [Token]) -> Int {
  spare = Set.of(tokens).keys().filter(it => not @has(it))
  places = @empty_places()
  var ways = Set.of([Role.all.map(role => spare.count(it => role_of(it.form) == role))])
  for place in places {
    for left in ways.keys() {
      for role in place.filter(role => left[Int(role)] > 0) {
        var next = copy left
        next[Int(role)] -= 1
        ways.add(next)
      }
    }
  }

  places.size - spare.size + (ways.map(left => left.sum()).min() else panic("there's a way"))
}

// Returns the old places that were used up.
fn Board.meet_needs(edit self, world: World, groups: [List<Tag>]) -> List<Tag> {
  tags = groups.flat_map(group => copy group)
  tokens = tags.map(tag => tag.token)
  fewest = @fewest_missing(tokens)
  var used = List<Tag>()
  for group in groups {
    for must_stay in [true, false] {
      for tag in group {
        for at in 0..@rows.size {
          here = Tag { shelf: @rows[at].rule.name, token: tag.token }
          if (must_stay and here != tag) or @has(tag.token) or not @rows[at].wants(tag.token) {
            continue
          }

          next = @kept(world, here) else panic("a needed place is free")
          if next.fewest_missing(tokens) > fewest { continue }
          self = next
          used.push(if tags.has(here) { here } else { tag })
        }
      }
    }
  }

  used
}

fn Board.add_defaults(edit self, world: World) {
  for at in 0..@rows.size {
    need = @rows[at].rule.need else continue
    for field in need.defaults {
      it = world.default_for(need, field) else panic("a default counts on its shelf")
      if @has(it) or not @rows[at].wants(it) { continue }
      self = @kept(world, Tag { shelf: @rows[at].rule.name, token: it }) else continue
      @brought.push(it)
    }
  }
}

// A pill that's on the shelf of a place that found no room waits for the place that it left. Its
// first new shelf goes with the first place that it left, and so on.
fn Board.still_waiting(self, places: [Tag], unplaced: [Tag]) -> List<Tag> {
  placed = places.filter(tag => not unplaced.has(tag))
  places.filter(tag => {
    if @tags().has(tag) { return false }
    left = placed.filter(other => other.token == tag.token and not @tags().has(other))
    taken = @tags().filter(other => other.token == tag.token and not placed.has(other))
    unplaced.has(if left.find(tag) is some(at) { taken[at] } else { tag })
  })
}

// How the arrangement that was last edited looks as another chart type.
fn View.switched(self, world: World, name: Str) -> View {
  if name == @chart { return self }
  chart = world.charts.first_where(other => other.name == name) else panic("no such chart type")
  var board = Board { rows: chart.shelves.map(rule => Row { rule }) }
  had_needs = Board { rows: @board.rows.filter(row => row.rule.need is not none) }
  others = Board { rows: @board.rows.filter(row => row.rule.need is none) }
  used = board.meet_needs(world, [had_needs.tags(), others.tags(), @aside])
  var aside = board.settle(world, @board.tags().filter(tag => not used.has(tag)))
  aside += board.settle(world, @aside.filter(tag => not used.has(tag)))

  // A pill that's converted stays aside too.
  for field in aside.map(tag => tag.token.field) {
    if not board.shows(field) and board.converted(world, field) is some(next) { board = next }
  }

  aside = board.still_waiting(@board.tags() + @aside, aside)
  if @board.tags().size + @aside.size > 0 { board.add_defaults(world) }
  View { chart: name, board, aside }
}

// How many of the field's summaries are on show if this is one, and otherwise of its groupings.
fn Board.count_like(self, it: Token) -> Int {
  own = @tags().filter(tag => tag.token.field == it.field)
  summaries = own.count(tag => role_of(tag.token.form) == :measure)
  if role_of(it.form) == :measure { summaries } else { own.size - summaries }
}

// A grouping stops waiting when an edit puts it back on its shelf, puts its field's first grouping
// on the chart, or takes the last one off. The same goes for a summary. A pill that's removed, and
// is then on no shelf, stops waiting for any.
fn View.after_edit(self, gesture: Gesture, board: Board) -> View {
  var aside = @aside.filter(tag => {
    (was, now) = (@board.count_like(tag.token), board.count_like(tag.token))
    not (was == 0 and now > 0) and not (was > 0 and now == 0) and not board.tags().has(tag)
  })

  if gesture is :remove(name, index) and @board.find_place(name, index) is some(place) {
    removed = @board.rows[place.row].tokens[place.index]
    if not board.has(removed) { aside.retain(tag => tag.token != removed) }
  }

  View { chart: @chart, board, aside }
}

// Carries out any gesture, and returns what it did, or none if it's refused.
pub fn Model.perform(edit self, world: World, gesture: Gesture) -> Outcome? {
  if gesture is :switch_chart(name) {
    action: Action = if name == @shown.chart { :nothing } else { :switch_chart }
    @shown = @edited.switched(world, name)
    return Outcome { action, board: @shown.board }
  }

  outcome = try @shown.board.edited(world, gesture)
  var next = @shown.after_edit(gesture, outcome.board)
  if gesture is :clear_set_aside { next.aside = [] }
  if next == @shown { return Outcome { ..outcome, action: :nothing } }

  // After an edit, the defaults are pills like the rest.
  next.board.brought = []
  self = Model { edited: next, shown: next }
  outcome
}
