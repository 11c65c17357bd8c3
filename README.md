# tokalign

A Stet package that lines up two ways of cutting the same text into tokens, and moves labels and
spans between them. SPEC.md says what it's for.
