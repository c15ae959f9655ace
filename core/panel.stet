// The panel's state. Every gesture is first worked out as a preview, and the only way to change
// a panel is to apply one.

import ./arrangement { Arrangement }
import ./carrying { as_chart, with_defaults }
import ./changes { Change, Forgotten, accounts_for, changes_between }
import ./clicks { plan_double_click }
import ./defaults { check_defaults, have_sound_defaults }
import ./drops { plan_drop }
import ./forgetting { after_edit, after_removal }
import ./gestures { Action, Gesture, Landing, Outcome, Plan }
import ./layout { Layout, Placed, same_shelves }
import ./needs { Missing, lists_short_shelves, missing_from, totals_no_more }
import ./outcomes {
  can_change_form, can_click, can_take, clicks_as_said, displaces_as_said, drops_as_said,
  has_free_shelf, is_carried_to, keeps_waiting, loses_only_homeless, may_upset_order, only_adds,
  only_changes_form, only_removes, spares_own_field, spot_named, takes_defaults, takes_off,
}
import ./pill_edits { plan_form_change, plan_removal }
import ./pills { Catalog }
import ./query { Query, asks_for, query_for }
import ./refusals { Refusal }
import ./setup {
  ChartType, Field, SetupError, are_unambiguous, check_chart_types, have_sound_needs,
}

type Setup { catalog: Catalog, charts: List<ChartType> }
  claim are_unambiguous(@charts) and have_sound_needs(@charts)
  claim have_sound_defaults(@charts, @catalog)

Setup is Equal

// How the last edit looks as the named chart type, if there is one. Its own chart type gets no
// defaults, since that has to come back as it was left.
fn Setup.view(self, edited: Arrangement, name: Str) -> Arrangement? {
  proved require edited.layout.follows_one_of(@charts) and edited.comes_from(@catalog)
  claim (result is not none) == any chart in @charts { chart.name == name }
  claim if result is some(shown) {
    shown.layout.follows_one_of(@charts) and shown.comes_from(@catalog)
  }

  claim if result is some(shown) { is_carried_to(name, edited, shown) }

  // The person's own pills are placed first, and defaults leave them just as they are.
  claim if result is some(shown) and name != edited.layout.chart {
    as_chart(edited, @charts, name) is some(carried) and takes_defaults(carried, shown)
  }

  carried = try as_chart(edited, @charts, name)
  if name == edited.layout.chart { return carried }
  shown = with_defaults(carried, @catalog)
  proof totals_no_more(carried.layout.shelves, shown.layout.shelves)
  shown
}

// Copies share the developer's description, so it's cheap to keep old panels for undo.
pub type Panel { setup: Frozen<Setup>, edited: Arrangement, shown: Arrangement }
  // The shelves are those that the developer described for the chart type, the pills are the
  // developer's fields, and no gesture changes that description.
  claim @edited.layout.follows_one_of(@setup.charts) and @shown.layout.follows_one_of(@setup.charts)
  claim @edited.comes_from(@setup.catalog) and @shown.comes_from(@setup.catalog)
  claim every method { @setup == old @setup }
  // An edit makes every pill the person's own.
  claim @edited.brought.is_empty()
  // Every chart type is a view of the arrangement as it was last edited. Switching leaves that
  // alone, which is why switching back restores everything.
  claim if @shown.layout.chart == @edited.layout.chart {
    @shown == @edited
  } else {
    @setup.view(@edited, @shown.layout.chart) == @shown
  }

Panel is Equal

// What a gesture would do. It holds the finished panel, so nothing is decided twice.
pub type Preview {
  pub readonly action: Action,
  pub readonly landing: Landing?,
  before: Panel,
  after: Panel,
}
  claim @after.setup == @before.setup

spec fn Preview.outcome(self) -> Outcome {
  Outcome { action: @action, layout: @layout(), landing: @landing }
}

// The shelves as they'd be afterward.
pub fn Preview.layout(self) -> read Layout { @after.shown.layout }

// The pills that would be set aside afterward.
pub fn Preview.set_aside(self) -> [Placed] { @after.shown.set_aside }

// The shelves that would be short afterward, in order.
pub fn Preview.missing(self) -> List<Missing> {
  claim lists_short_shelves(result, @layout())

  @after.missing()
}

// The data that would be needed afterward, so that a caller can fetch it ahead.
pub fn Preview.query(self) -> Query {
  claim asks_for(result, @layout())

  @after.query()
}

// Every pill that would arrive on a shelf, leave one or change its form.
pub fn Preview.changes(self) -> List<Change> {
  claim accounts_for(result, @before.layout().placements(), @layout().placements())

  changes_between(@before.layout().placements(), @layout().placements())
}

// The pills that would be forgotten, in the order that they're set aside. One that's put back on
// its own shelf isn't among them, and nor is one that a switch finds a place for.
pub fn Preview.forgotten(self) -> List<Forgotten> {
  claim if @action == :switch_chart { result.is_empty() }
  claim if @action != :switch_chart {
    result.map(forgotten => forgotten.placed) == @before.set_aside().filter(placed => {
      not @set_aside().has(placed) and not @layout().placements().has(placed)
    })
  }

  if @action == :switch_chart { return [] }
  shown = @layout().placements()
  @before.set_aside()
    .filter(placed => not @set_aside().has(placed) and not shown.has(placed))
    .map(placed => Forgotten { placed })
}

// Makes a panel with the empty shelves of the first chart type. Each hierarchy lists the names of
// its fields, from coarse to fine.
pub fn Panel.new(fields: [Field], hierarchies: [List<Text>], charts: [ChartType]) -> Panel
    fails SetupError {
  claim if succeeds {
    result.setup.charts == charts
      and result.layout().follows(charts[0])
      and result.setup.catalog.lists_just(fields)
  }

  catalog = Catalog(fields, hierarchies)
  check_chart_types(charts)
  check_defaults(catalog, charts)
  first = charts.first() else fail :no_chart_types
  empty = Arrangement(Layout.empty(first))
  Panel { setup: Frozen.of(Setup { catalog, charts }), edited: empty, shown: empty }
}

// The current chart type's shelves, and what's on them.
pub fn Panel.layout(self) -> read Layout { @shown.layout }

// The pills that a switch found no place for as they were, each with the shelf that it was last on.
// They return when a later switch finds one. A pill that was on two shelves may be both here and on
// show, and one that was converted is here in the form that it had.
pub fn Panel.set_aside(self) -> [Placed] { @shown.set_aside }

// The shelves that are short, in order.
pub fn Panel.missing(self) -> List<Missing> {
  claim lists_short_shelves(result, @layout())

  missing_from(@layout())
}

// The data that's needed to draw the shelves.
pub fn Panel.query(self) -> Query {
  claim asks_for(result, @layout())

  query_for(@layout())
}

// Whether both have one description and one last edit, whichever chart type each shows.
pub spec fn is_view_of(panel: Panel, other: Panel) -> Bool {
  panel.setup == other.setup and panel.edited == other.edited
}

spec fn switches_as_said(before: Panel, after: Panel, name: Str) -> Bool {
  is_view_of(after, before) and is_carried_to(name, before.edited, after.shown)
}

// Works out what a gesture would do, or why it can't be done.
pub fn Panel.preview(self, gesture: Gesture) -> Preview fails Refusal {
  claim if succeeds {
    result.before == self and (result.action == :nothing) == (result.after == self)
  }

  // A drop is accepted if its shelf can take it, lands where it was aimed, and loses no field that
  // has a home. A pill from a shelf is never converted to replace one of its own field.
  claim if gesture is :drop(source, target) {
    if can_take(@setup.catalog, @layout(), source, target) {
      succeeds
        or (fails :out_of_order(_, _)
          and may_upset_order(@setup.catalog, @layout(), source, target))
    } else {
      fails
    }
  }

  claim if succeeds and gesture is :drop(source, target) {
    drops_as_said(@setup.catalog, @shown, source, target, result.outcome())
      and loses_only_homeless(@shown, result.outcome())
  }

  claim if succeeds and gesture is :drop(:pill(_, _), _) and result.landing is some(landed) {
    landed.converted_from is none or spares_own_field(@layout(), result.layout(), landed)
  }

  // A double-click arrives as a drop does. It takes a free shelf if there is one, and nothing else
  // moves. Otherwise it takes the shelf that gives way first.
  claim if gesture is :double_click(name) {
    if @setup.catalog.get(name) is some(best) and can_click(@layout(), best) {
      succeeds
        and clicks_as_said(@shown, best, result.outcome())
        and loses_only_homeless(@shown, result.outcome())
    } else {
      fails
    }
  }

  claim if succeeds and gesture is :double_click(name) and @setup.catalog.get(name) is some(best) {
    if has_free_shelf(@layout(), best) {
      only_adds(@layout(), result.layout(), best)
    } else {
      result.landing is some(landed) and displaces_as_said(@layout(), best, landed)
    }
  }

  // A removal, or a change of form, leaves the other pills alone.
  claim if gesture is :remove(shelf, index) {
    if spot_named(@layout(), shelf, index) is some(spot) {
      succeeds and result.action == :remove and only_removes(@layout(), result.layout(), spot)
    } else {
      fails
    }
  }

  claim if gesture is :change_form(shelf, index, form) {
    if spot_named(@layout(), shelf, index) is some(spot)
        and can_change_form(@layout(), spot, form) {
      succeeds
        and result.action is :change_form | :nothing
        and only_changes_form(@layout(), result.layout(), spot, form, result.landing)
    } else {
      fails
    }
  }

  // A switch shows the last edit as another chart type, and forgets nothing.
  claim if gesture is :switch_chart(name) {
    succeeds == @setup.charts.any(chart => chart.name == name)
      and if succeeds {
        switches_as_said(self, result.after, name)
          and result.action is :switch_chart | :nothing
          and result.forgotten().is_empty()
      }
  }

  // Clearing forgets all that's set aside.
  claim if gesture is :clear_set_aside {
    succeeds
      and result.layout() == @layout()
      and result.set_aside().is_empty()
      and result.forgotten().map(forgotten => forgotten.placed) == @set_aside()
  }

  // After any other edit, a pill keeps waiting unless it's put back, overruled or removed.
  claim if succeeds and gesture is not :switch_chart(_) | :clear_set_aside {
    every placed: Placed {
      result.set_aside().has(placed)
        == (keeps_waiting(@shown, result.layout(), placed)
          and not (gesture is :remove(_, _) and takes_off(@layout(), result.layout(), placed.pill)))
    }
  }

  // Every edit lists just the pills that were set aside and now have no place at all, in their
  // order. It becomes the last edit, so no switch can bring them back.
  claim if succeeds and gesture is not :switch_chart(_) {
    is_edit_of(self, result)
      and result.forgotten().map(forgotten => forgotten.placed) == @set_aside().filter(placed => {
        not result.set_aside().has(placed) and not result.layout().placements().has(placed)
      })
  }

  layout = @layout()
  match gesture {
    :drop(source, target) => @preview_plan(plan_drop(@setup.catalog, @shown, source, target))
    :double_click(name) => @preview_plan(plan_double_click(@setup.catalog, @shown, name))
    :remove(shelf, index) => @preview_removal(plan_removal(layout, shelf, index))
    :change_form(shelf, index, form) => @preview_plan(plan_form_change(layout, shelf, index, form))
    :switch_chart(name) => @preview_switch(name)
    :clear_set_aside => @preview_edit(:remove, Arrangement(layout), none)
  }
}

// Whether the preview changes nothing, or else becomes the panel's last edit.
spec fn is_edit_of(panel: Panel, preview: Preview) -> Bool {
  preview.before == panel
    and preview.action != :switch_chart
    and (preview.after == panel or preview.after.edited == preview.after.shown)
}

fn Panel.preview_plan(self, plan: Plan) -> Preview {
  proved require same_shelves(@layout(), plan.layout) and plan.layout.comes_from(@setup.catalog)
  claim result.layout() == plan.layout and result.landing == plan.landing
  claim result.action == plan.action or (result.action == :nothing and plan.layout == @layout())
  claim is_edit_of(self, result)

  @preview_edit(plan.action, after_edit(@shown, plan.layout), plan.landing)
}

fn Panel.preview_removal(self, plan: Plan) -> Preview {
  proved require same_shelves(@layout(), plan.layout) and plan.layout.comes_from(@setup.catalog)
  claim is_edit_of(self, result)

  @preview_edit(plan.action, after_removal(@shown, plan.layout), plan.landing)
}

fn Panel.preview_edit(self, action: Action, edited: Arrangement, landing: Landing?) -> Preview {
  proved require same_shelves(@layout(), edited.layout) and edited.comes_from(@setup.catalog)
  proved require edited.brought.is_empty() and action is not :nothing | :switch_chart

  // A drag that ends where it began isn't an edit, so other chart types keep their arrangements.
  if edited.layout == @layout() and edited.set_aside == @shown.set_aside {
    return Preview { action: :nothing, landing, before: self, after: self }
  }

  Preview { action, landing, before: self, after: Panel { setup: @setup, edited, shown: edited } }
}

fn Panel.preview_switch(self, name: Str) -> Preview fails Refusal {
  shown = @setup.view(@edited, name) else fail :unknown_chart_type(name)
  action: Action = if name == @layout().chart { :nothing } else { :switch_chart }
  Preview { action, landing: none, before: self, after: Panel { ..self, shown } }
}

// Does what the preview showed. It's refused unless the panel is as it was when the preview was
// made.
pub fn Panel.apply(edit self, preview: Preview) fails Refusal {
  claim fails == (old self != preview.before)
  claim if succeeds {
    self == preview.after and @layout() == preview.layout() and @set_aside() == preview.set_aside()
  }

  claim if fails { identical(self, old self) }

  if self != preview.before { fail :stale_preview }
  self = preview.after
}

// Previews a gesture and applies it, for one that nobody hovers over first.
pub fn Panel.perform(edit self, gesture: Gesture) fails Refusal {
  claim if (old self).preview(gesture) returns preview {
    succeeds and self == preview.after
  } else {
    fails
  }

  claim if fails { identical(self, old self) }

  @apply(@preview(gesture))
}
