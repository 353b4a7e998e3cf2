import widgets/dialog { Dialog }
import ../rules/pasting
import ../rules/vessel { Reading }
import ../workspace

pub view PasteDialog(on.close) {
  var text = ""
  live pasted = pasting.parse(@text)
  live readings: List<Reading> = if @pasted is :readings(found) { found } else { [] }

  fn use_readings() {
    workspace.change_vessel(it => it.readings = @readings)
    on.close()
  }

  <Dialog aria-label="Readings to paste" on.close={on.close()}>
    <form on.submit={use_readings()}>
      <h2>"Paste readings"</h2>
      <label>
        "Height, radius and wall, a line for each reading"
        <textarea
          rows="8"
          autofocus
          placeholder={"96 60 5\n48 75 6 angle\n0 32 7"}
          value={edit @text}
        ></textarea>
      </label>
      <small class="muted">
        "They're rounded to a tenth of a millimeter, and replace this vessel's readings."
      </small>
      if @pasted is :unreadable(line_number) {
        <p class="danger" role="status">
          "Line {line_number} isn't a possible height, radius and wall."
        </p>
      } else if @pasted is :unclear(line_number) {
        <p class="danger" role="status">
          "On line {line_number}, a comma could mark thousands or decimals. Write 1200 or 1.2, and not 1,200."
        </p>
      } else if @pasted is :wrong_headings(line_number) {
        <p class="danger" role="status">
          "Line {line_number} doesn't have the right headings. It needs height, radius and wall, in that order and in millimeters."
        </p>
      }
      <footer>
        <button type="button" on.click={on.close()}>"Cancel"</button>
        <button class="primary" disabled={@readings.is_empty()}>"Use these readings"</button>
      </footer>
    </form>
  </Dialog>
}
