// The tests on drawn samples skip a text that can't be written, so they'd pass on samples that
// reached nothing. This checks that the large ones reach what they're for.

import mixedmodes { Scheme, Segment }
import ./drawn { draw }

test "large samples have long texts, full counts, wide words and both kinds of refusal" {
  var segments = List<Segment>(), long_texts = 0, dead_ends = 0, uncovered = 0
  for seed in 0..100 {
    sample = draw(u64(seed), :large)
    scheme = Scheme(sample.modes)
    for text in sample.texts {
      encoded = scheme.encode(text) catch problem {
        if problem.reason is :no_path { dead_ends += 1 } else { uncovered += 1 }
        continue
      }

      if text.char_count() >= 400 { long_texts += 1 }
      segments.extend(encoded.segments)
    }
  }

  runs = segments.filter(segment => segment.entry is :counted)
  expect long_texts >= 50 and dead_ends >= 5 and uncovered >= 5
  expect [15, 31, 63, 127, 255].all(size => runs.any(run => run.text.char_count() == size))
  expect runs.any(run => run.text.char_count() > 255)
  expect runs.any(run => run.switch_bits == 62 + 62)
}
