# reach

Proves that every solution of a polynomial differential equation that starts in one box is in
another at a given time. It's being built: see SPEC.md and NOTES.md.
