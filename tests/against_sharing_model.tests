// These tests skip no term. If the model finishes, the package has to give its answer after
// evaluating just the same things. If it gives up, the package has to be on the same path.

import normalize { Outcome, Verdict }
import ./constants { parsed, ticks }
import ./helpers { plenty }
import ./model { plain }
import ./samples { Sampler, World }
import ./sharing_model { SharingModel, work_limit }

// A step of the package does less than three pieces of the model's work, so this is too little to
// get as far as a model that gave up.
const too_little = work_limit / 3

fn fuel_for(has_finished: Bool) -> Int {
  if has_finished { plenty } else { too_little }
}

// `start` is how many ticks there were before the job ran.
fn expect_ticks(model: SharingModel, start: Size, has_finished: Bool) {
  seen = copy ticks()[start..]
  expect seen == if has_finished { model.ticks[..] } else { model.ticks.first_items(seen.size) }
}

test "a normal form evaluates just what the sharing model does" (seed: u32) {
  var sampler = Sampler.new(seed)
  for _ in 0..20 {
    World { definitions, unfold, model: unshared } = sampler.world(is_watched: true)
    term = sampler.term()
    var model = SharingModel.new(unshared.definitions), has_finished = true
    root = model.share(plain(term))
    model.normalize(root) catch _ { has_finished = false }

    start = ticks().size
    var job = definitions.normal_form(term, unfold)
    match job.run(fuel_for(has_finished)) {
      :done(answer) => expect has_finished and plain(answer) == model.normal_form(root)
      :undecided => expect not has_finished
    }

    expect_ticks(model, start, has_finished)
  }
}

test "a comparison evaluates just what the sharing model does" (seed: u32) {
  var sampler = Sampler.new(seed)
  for _ in 0..20 {
    World { definitions, unfold, model: unshared } = sampler.world(is_watched: true)
    left = parsed(sampler.text(sampler.below(7)))
    right = sampler.nearly(left)
    var model = SharingModel.new(unshared.definitions)
    expected: Outcome<Verdict> = {
      is_same = model.is_same(model.share(plain(left)), model.share(plain(right)))
      Outcome<Verdict>.done(if is_same { :same } else { :different })
    } catch _ {
      :undecided
    }

    start = ticks().size
    var job = definitions.compare(left, right, unfold)
    expect job.run(fuel_for(expected is :done(_))) == expected
    expect_ticks(model, start, expected is :done(_))
  }
}
