# penstroke
A lossless coder for tablet strokes, as a Stet package. SPEC.md says what it's for.
