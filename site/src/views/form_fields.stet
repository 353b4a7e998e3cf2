// The fields and buttons that the form's sections share. The type of a field's `value` says what
// may be typed in it.
import icons { Icon }

pub view Length(name: Str, ...input) {<label>{name} <input ... inputmode="decimal"/></label>}

// A height may be negative, and a decimal keypad may have no minus sign.
pub view Level(name: Str, ...input) {<label>{name} <input .../></label>}

pub view Remove(name: Str, on.click) {
  <button class="ghost icon" aria-label="Remove {name}" on.click={on.click()}>
    <Icon name={icons.x}/>
  </button>
}
