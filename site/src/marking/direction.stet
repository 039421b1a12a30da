// Finds the strokes that were drawn from the wrong end.
import ./corner { Joining }
import ./curve { Curve, compare }

// A stroke is only backward if its form is this much closer to the model's when it's turned round.
const clear_margin = 0.6

// A stroke that was written in pieces is missing, and so has no direction.
pub fn backward_strokes(joining: Joining, model: [Curve]) -> List<Size> {
  proved require joining.sizing.fit.is_of(joining.origins.size, model.size)
  claim result.all_distinct(at => at)
  claim every at in result { joining.pairs().any(pair => pair.model == at) }

  fit = joining.sizing.fit
  fit.pairs
    .filter(pair => {
      not joining.broken.has(pair.model)
        and runs_backward(fit.placed[pair.drawn], model[pair.model])
    })
    .map(pair => pair.model)
}

// A stroke that lies across its model has the wrong shape, and runs neither way along it.
fn runs_backward(drawn: Curve, model: Curve) -> Bool {
  difference = compare(drawn, model)
  difference.is_reversed and difference.form < clear_margin * difference.form_if_turned
}
