// The notebook's dialog.
import browser
import fields
import icons { Icon }
import extra/data_table { Query }
import widgets/dialog
import ./figures { dash }
import ./plot { Plot }
import ./recorder
import ./rules/notebook { Column, Row, max_rows }

var is_open = false

// Close has the focus at first, and in a short window the browser scrolls past the rows to it.
pub action open() {
  skip if running

  @is_open = true
  await next_draw()
  Window.scroll("notebook", 0, 0)
}

pub view Results() {
  if @is_open {
    <dialog.Dialog id="notebook" class="notebook" aria-label="Notebook" on.close={@is_open = false}>
      <h2>"Notebook " <small>"{recorder.book.rows.size} of {max_rows} rows"</small></h2>
      <div class="pages"><Plot rows={recorder.book.rows}/><Rows rows={recorder.book.rows}/></div>
      <footer>
        <button on.click={Files.download(File([recorder.book.to_csv()], "crystal-notebook.csv"))}>
          <Icon name={icons.download}/>
          "Download"
        </button>
        <button class="primary" autofocus on.click={@is_open = false}>"Close"</button>
      </footer>
    </dialog.Dialog>
  }
}

data Line { index: Size, row: Row }
Line is fields.Fields

view Rows(rows: List<Row>) {
  live columns = Column.all.map(
    column => data_table.column(
      column.name,
      column.title,
      numeric: column.is_number,
      has_data: false,
    )
  ) + [data_table.actions_column("Remove", width: 48)]
  live lines = List.filled_by(rows.size, index => Line { index, row: rows[index] })
  live table =
    data_table.table(@lines, line => "{line.index}", @columns, Query { page_size: max_rows })

  <data_table.Table
    table={@table}
    class="rows"
    label="Recordings"
    empty="Lay a ruler and press Record to add a row."
    cards={false}
    tabindex="-1"
  >
    view cell(line, field) {
      if Column.from_name(field) is some(column) {
        text = line.row.text_in(column)
        if text.is_empty() { {dash} } else { {text} }
      } else {
        <button
          class="ghost icon small"
          aria-label="Remove row {line.index + 1}"
          on.click={recorder.remove_row(line.index)}
        >
          <Icon name={icons.x}/>
        </button>
      }
    }
  </data_table.Table>
}
