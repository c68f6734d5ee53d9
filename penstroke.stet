// A lossless coder for tablet strokes.

pub module
