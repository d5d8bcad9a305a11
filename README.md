# knobs

Typed, self-documenting settings for Stet programs. SPEC.md says what it's for.
