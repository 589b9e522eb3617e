// The brushed amounts in words, with fields to set them exactly or without a pointer.
import ../rules/bunching { band_percent }
import ../rules/filter { Bound }
import ../rules/typed_amounts { read_amount }
import ../state/brush
import ../state/focus

live bounds: (Bound?, Bound?) = if brush.amounts is :euros(low, high) {
  (low, high)
} else {
  (none, none)
}

fn set_bounds(low: Bound?, high: Bound?) {
  brush.choose(if low is none and high is none { :everything } else { :euros(low, high) })
}

// The fields act at each key. If they waited to lose the focus, the page would be reshaped in the
// middle of the click that took it.
pub view AmountFields() {
  <div class="amounts" key={focus.times_cleared}>
    if brush.amounts is :bands(level, first, last) {
      <span id="bands" class="{level.name}">
        "Over {(first - 1) * band_percent}% and up to {last * band_percent}% of the {level.approver}’s limit"
      </span>
    } else {
      (low, high) = @bounds
      "Net €"
      <BoundField label="Lowest net amount" bound={low} on.enter={set_bounds(value, @bounds.1)}/>
      "to €"
      <BoundField label="Highest net amount" bound={high} on.enter={set_bounds(@bounds.0, value)}/>
      if low is some(least) and high is some(most) and least > most {
        <span class="danger" role="alert">"Put the lower amount first."</span>
      }
    }
  </div>
}

// The field is tied to text, since one that's tied to a number is read in the browser's language.
view BoundField(label: Str, bound: Bound?, on.enter: Bound?) {
  var typed = ""
  live is_mistaken = not @typed.is_blank() and read_amount(@typed) is none

  // What's being typed is left alone for as long as it means the bound.
  task follow_brush {
    restart on bound

    if read_amount(@typed) != bound { @typed = bound.map(amount => "{amount}") else "" }
  }

  <input
    aria-label={label}
    aria-invalid={@is_mistaken}
    inputmode="decimal"
    placeholder="any"
    value={edit @typed}
    on.input={on.enter(read_amount(@typed))}
  />
  if @is_mistaken {
    <span class="danger" role="alert">"That isn’t an amount."</span>
  }
}
