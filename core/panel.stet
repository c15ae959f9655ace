// The panel's state. Every gesture is first worked out as a preview, and the only way to change
// a panel is to apply one.

import ./changes { Change, accounts_for, changes_between }
import ./clicks { has_free_shelf, only_adds, plan_double_click }
import ./drops
import ./gestures { Action, Gesture, Landing, Plan }
import ./layout { Layout }
import ./pills { Catalog }
import ./refusals { Refusal }
import ./setup { ChartType, Field, SetupError, check_chart_types }

data Setup { catalog: Catalog, charts: List<ChartType> }

// Copies share the developer's description, so it's cheap to keep old panels for undo.
pub type Panel { setup: Frozen<Setup>, pub readonly layout: Layout }

Panel is Equal

// What a gesture would do. It holds the finished panel, so nothing is decided twice.
pub type Preview {
  pub readonly action: Action,
  pub readonly landing: Landing?,
  before: Panel,
  after: Panel,
}

// The shelves as they'd be afterward.
pub fn Preview.layout(self) -> read Layout { @after.layout }

// Every pill that would arrive on a shelf, leave one or change its form.
pub fn Preview.changes(self) -> List<Change> {
  claim accounts_for(result, @before.layout.placements(), @after.layout.placements())

  changes_between(@before.layout.placements(), @after.layout.placements())
}

// Makes a panel with the empty shelves of the first chart type. Each hierarchy lists the names of
// its fields, from coarse to fine.
pub fn Panel.new(fields: [Field], hierarchies: [List<Text>], charts: [ChartType]) -> Panel
    fails SetupError {
  catalog = Catalog(fields, hierarchies)
  check_chart_types(charts)
  first = charts.first() else fail :no_chart_types
  Panel { setup: Frozen.of(Setup { catalog, charts }), layout: Layout.empty(first) }
}

// Works out what a gesture would do, or why it can't be done.
pub fn Panel.preview(self, gesture: Gesture) -> Preview fails Refusal {
  claim if succeeds { result.before == self }
  claim if gesture is :double_click(name)
      and @setup.catalog.get(name) is some(best)
      and has_free_shelf(@layout, best) {
    succeeds and only_adds(@layout, result.layout(), best)
  }

  match gesture {
    :drop(source, target) => @preview_edit(drops.plan_drop(@setup.catalog, @layout, source, target))
    :double_click(name) => @preview_edit(plan_double_click(@setup.catalog, @layout, name))
    :remove(shelf, index) => @preview_edit(drops.plan_removal(@layout, shelf, index))
    :change_form(shelf, index, form) =>
      @preview_edit(drops.plan_form_change(@layout, shelf, index, form))
  }
}

fn Panel.preview_edit(self, plan: Plan) -> Preview {
  if plan.layout == @layout {
    return Preview { action: :nothing, landing: plan.landing, before: self, after: self }
  }

  after = Panel { ..self, layout: plan.layout }
  Preview { action: plan.action, landing: plan.landing, before: self, after }
}

// Does what the preview showed. It's refused unless the panel is as it was when the preview was
// made.
pub fn Panel.apply(edit self, preview: Preview) fails Refusal {
  claim fails == (old self != preview.before)
  claim if succeeds { @layout == preview.layout() } else { identical(self, old self) }

  if self != preview.before { fail :stale_preview }
  self = preview.after
}

// Previews a gesture and applies it, for one that nobody hovers over first.
pub fn Panel.perform(edit self, gesture: Gesture) fails Refusal {
  claim if fails { identical(self, old self) }

  @apply(@preview(gesture))
}
