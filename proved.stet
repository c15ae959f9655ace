// Laws about several calls, each as a function that makes them. Users can't import this file.

import ./core/defaults { is_needed_default }
import ./core/gestures { Gesture }
import ./core/panel { Panel, is_view_of }

// A preview that's applied straight away is never refused, and gives the shelves that it showed.
pub fn drop_matches_preview(edit panel: Panel, gesture: Gesture) -> Bool {
  claim result

  preview = panel.preview(gesture) catch _ { return true }
  panel.apply(preview) catch _ { return false }
  panel.layout() == preview.layout()
}

// After switching through any chart types, switching back works and restores the whole panel.
pub fn switch_and_return(edit panel: Panel, charts: [Text]) {
  claim succeeds and panel == old panel

  start = copy panel.layout().chart
  for chart in charts {
    // Switching never touches what the panel's views are worked out from.
    invariant is_view_of(panel, old panel)

    panel.perform(:switch_chart(chart)) catch _ {}
  }

  panel.perform(:switch_chart(start))
}

// Once a switch is accepted, the panel is of that chart type, and no field has come or gone but a
// default that its shelf needs. `Panel.preview` only compares a switch with the last edit, and this
// compares it with what was on show just before, which may be another switch.
pub fn switch_keeps_fields(edit panel: Panel, chart: Text) {
  claim if succeeds {
    panel.layout().chart == chart and every field: Text {
      mentions(panel, field) == mentions(old panel, field)
        or shows_as_default(panel, field)
        or shows_as_default(old panel, field)
    }
  }

  panel.perform(:switch_chart(chart))
}

spec fn mentions(panel: Panel, field: Str) -> Bool {
  panel.layout().has_field(field)
    or any placed in panel.set_aside() { placed.pill.field.name == field }
}

spec fn shows_as_default(panel: Panel, field: Str) -> Bool {
  any shelf in panel.layout().shelves {
    any pill in shelf.pills { pill.field.name == field and is_needed_default(shelf, pill) }
  }
}
