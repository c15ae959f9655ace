// Runs the field-dragging panel of a chart or pivot builder.

pub module

// A preview runs on every hover, so a panic or an endless loop would take the builder down.
must not panic
must terminate

import ./core/changes
import ./core/forms
import ./core/gestures
import ./core/layout
import ./core/needs
import ./core/panel
import ./core/pills
import ./core/query
import ./core/refusals
import ./core/setup

// What the developer describes.
pub type Field = setup.Field
pub type Kind = forms.Kind
pub type Form = forms.Form
pub type Summary = forms.Summary
pub type Period = forms.Period
pub type Positive = forms.Positive
pub type Role = forms.Role
pub type Need = setup.Need
pub type ShelfRule = setup.ShelfRule
pub type ChartType = setup.ChartType
pub type SetupError = setup.SetupError

// The panel, and what a person can do to it.
pub type Panel = panel.Panel
pub type Gesture = gestures.Gesture
pub type Source = gestures.Source
pub type Target = gestures.Target

// What the panel shows.
pub type Preview = panel.Preview
pub type Action = gestures.Action
pub type Landing = gestures.Landing
pub type Change = changes.Change
pub type Forgotten = changes.Forgotten
pub type Missing = needs.Missing
pub type Placed = layout.Placed
pub type Pill = pills.Pill
pub type Shelf = layout.Shelf
pub type Layout = layout.Layout
pub type Refusal = refusals.Refusal
pub type Query = query.Query
pub type Column = query.Column
