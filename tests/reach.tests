// The tests on drawn samples skip a text that can't be written, so they'd pass on samples that
// reached nothing. This checks that the large ones reach what they're for.

import mixedmodes { Entry, Scheme, Segment }
import ./drawn { draw }
import ./model { named }

test "large samples have long texts, full counts, wide words and both kinds of refusal" {
  var segments = List<Segment>(), long_texts = 0, dead_ends = 0, uncovered = 0
  for seed in 0..100 {
    sample = draw(u64(seed), :large)
    scheme = Scheme(sample.modes)
    for text in sample.texts {
      encoded = scheme.encode(text) catch problem {
        if problem.reason is :no_path { dead_ends += 1 } else { uncovered += 1 }
        continue
      }

      if text.char_count() >= 400 { long_texts += 1 }
      segments.extend(encoded.segments)
    }
  }

  runs = segments.filter(segment => segment.entry is :counted)
  expect long_texts >= 50 and dead_ends >= 5 and uncovered >= 5
  expect [15, 31, 63, 127, 255].all(size => runs.any(run => run.text.char_count() == size))
  expect runs.any(run => run.text.char_count() > 255)
  expect runs.any(run => run.switch_bits == 62 + 62)
}

test "large samples enter UTF-8 modes in every way, and have full counts and dead ends" {
  var segments = List<Segment>(), dead_ends = 0
  for seed in 0..100 {
    sample = draw(u64(seed), :large_utf8)
    scheme = Scheme(sample.modes)
    for text in sample.texts {
      encoded = scheme.encode(text) catch problem {
        expect problem.reason is :no_path
        dead_ends += 1
        continue
      }

      segments.extend(encoded.segments.filter(segment => named(sample.modes, segment.mode).is_utf8))
    }
  }

  wide = segments.filter(segment => not segment.text.is_ascii())
  runs = wide.filter(segment => segment.entry is :counted)
  expect dead_ends >= 5
  expect Entry.all.all(entry => wide.count(segment => segment.entry == entry) >= 20)
  expect [3, 7, 15, 31, 63].all(size => runs.any(run => run.text.size == size))
  expect runs.any(run => run.text.size > 255)
}
