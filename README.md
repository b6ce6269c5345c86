# engrave
An engraving library for a score editor in C++. SPEC.md says what it's for.
