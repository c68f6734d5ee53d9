// A lossless coder for tablet strokes.

pub module

import ./codec/sample

pub type Sample = sample.Sample
