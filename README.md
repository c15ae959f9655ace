# shelves

Runs the field-dragging panel of a chart or pivot builder. SPEC.md says what it's for.
