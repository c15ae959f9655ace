// Runs the field-dragging panel of a chart or pivot builder.

pub module

import ./core/forms
import ./core/pills
import ./core/setup

// What the developer describes.
pub type Field = setup.Field
pub type Kind = forms.Kind
pub type Form = forms.Form
pub type Summary = forms.Summary
pub type Period = forms.Period
pub type Positive = forms.Positive
pub type Role = forms.Role
pub type SetupError = setup.SetupError

// What the panel shows.
pub type Pill = pills.Pill
