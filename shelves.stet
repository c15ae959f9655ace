// Runs the field-dragging panel of a chart or pivot builder.

pub module

import ./core/forms
import ./core/layout
import ./core/pills
import ./core/refusals
import ./core/setup

// What the developer describes.
pub type Field = setup.Field
pub type Kind = forms.Kind
pub type Form = forms.Form
pub type Summary = forms.Summary
pub type Period = forms.Period
pub type Positive = forms.Positive
pub type Role = forms.Role
pub type ShelfRule = setup.ShelfRule
pub type ChartType = setup.ChartType
pub type SetupError = setup.SetupError

// What the panel shows.
pub type Pill = pills.Pill
pub type Shelf = layout.Shelf
pub type Layout = layout.Layout
pub type Refusal = refusals.Refusal
