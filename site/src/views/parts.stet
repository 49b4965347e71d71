// Small views that several others share.
import ../rules/conditions { Condition }

pub view ConditionLabel(condition: Condition) {
  <span class="condition" data-condition={condition}>{condition.label}</span>
}

// Pressing one of these moves its row away, and another's button may take its place. So the second
// click of a double click is ignored.
pub view RowButton(children: view(), on.press, ...button) {
  <button class="small" on.click={if event.click_count < 2 { on.press() }} ...>
    children()
  </button>
}
