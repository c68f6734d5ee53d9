import random
import ./block { Block }
import ./sample { Sample, origin }

// Undo relearns a stroke from its samples, so that has to teach just what unpacking it did, even
// if no packer wrote these bytes.
test "any bytes that unpack teach the same as their samples do" (seed: Int) {
  var rng = random.new(seed), block = Block.new()

  // After a pen that barely moved, random bytes give steps that are small, or are nothing at all.
  trembling =
    List.filled_by(80, at => point_of(Sample { ..origin, x: i32(rng.below(3)), time: at }))
  var trained = Model.new()
  trained.learn_samples(edit block, trembling, Forecast {}, Guide.still())
  for _ in 0..20 {
    bytes = rng.bytes(200)
    var model = Box.of(trained), unpackers = [Unpacker.new()]
    unpackers[0].start(edit model, Decoder.new(bytes), 8, Forecast {}, Guide.still()) catch _ {
      continue
    }

    advance(edit unpackers) catch _ { continue }

    var relearned = copy trained
    relearned.learn_samples(edit block, unpackers[0].points, Forecast {}, Guide.still())
    expect relearned == unpackers[0].model.value
  }
}
