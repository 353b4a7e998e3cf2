import icons { Icon }
import extra/data_table { column }
import ../rules/catalog { Line }
import ../workspace

const columns = [
  column("number", "No."),
  column("plate", "Plate"),
  column("form", "Form", cell_class: "wrap", also_shows: ["notes"]),
  column("fabric", "Fabric", filter: true, cell_class: "wrap"),
  column("context", "Context", filter: true),
  column("rim", "Rim Ø", numeric: true, has_data: false),
  column("rim_percent", "Rim %"),
  column("base", "Base Ø", numeric: true, has_data: false),
  column("height", "Height", numeric: true, has_data: false),
  column("capacity", "Capacity", numeric: true, has_data: false),
  column("decoration", "Decoration", cell_class: "wrap"),
]

pub view Catalog() {
  var query = data_table.Query {}
  live lines = catalog.lines(workspace.current)

  // It's all on one page, so that a printout has every vessel.
  live one_page = data_table.Query { ..@query, page_size: max(@lines.size, 1) }
  live table =
    data_table.table(@lines, line => "{line.id}", columns, @one_page, on.query: @query = value)

  fn save() {
    Files.download(Files.from_bytes("catalog.csv", "text/csv", catalog.spreadsheet(@lines)))
  }

  <div class="catalog">
    <header>
      <hgroup>
        <h2>"Catalog"</h2>
        shown = @table.page.map(row => row.record)
        <p class="totals">
          "{shown.size.with_noun("vessel", "vessels")}, {catalog.rim_equivalents(shown)} rim EVEs"
        </p>
      </hgroup>
      <button on.click={save()}><Icon name={icons.download}/>"Save all as CSV"</button>
    </header>
    <div class="filters"><data_table.Toolbar table={@table}/></div>
    <data_table.Table table={@table} label="Catalog entries" empty="There are no vessels yet.">
      view cell(line, field) {
        match field {
          "plate" => "{line.plate}"
          "form" => <Form line={line}/>
          "rim" => "{catalog.cell(line.sizes.rim_diameter)}"
          "base" => "{catalog.cell(line.sizes.base_diameter)}"
          "height" => "{catalog.cell(line.sizes.height)}"
          "capacity" => "{line.capacity()}"
          else => "{@table.cell_text(line, field)}"
        }
      }
    </data_table.Table>
    <small class="muted">
      "Sizes are in millimeters, and those in [brackets] are restored. Capacity is an estimate to the brim, for complete profiles only."
    </small>
  </div>
}

view Form(line: Line) {
  <button class="link" on.click={workspace.open_vessel(line.id)}>{line.form}</button>
  if line.problem is some(problem) { <small class="danger">"Not drawn. {problem}."</small> }
  if not line.notes.is_blank() { <small class="muted">{line.notes}</small> }
}
