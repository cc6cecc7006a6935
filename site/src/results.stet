// The notebook's dialog.
import browser
import fields
import icons { Icon }
import extra/data_table { Query }
import widgets/dialog
import ./plot { Plot }
import ./readings { dash }
import ./recorder
import ./rules/notebook { Row, max_rows }

var is_open = false

// Close has the focus at first, and in a short window the browser scrolls past the rows to it.
pub action open() {
  skip if running

  @is_open = true
  await next_draw()
  Window.scroll("notebook", 0, 0)
}

pub view Results() {
  if @is_open {
    <dialog.Dialog id="notebook" class="notebook" aria-label="Notebook" on.close={@is_open = false}>
      <h2>"Notebook " <small>"{recorder.book.rows.size} of {max_rows} rows"</small></h2>
      <div class="pages"><Plot rows={recorder.book.rows}/><Rows rows={recorder.book.rows}/></div>
      <footer>
        <button on.click={Files.download(File([recorder.book.to_csv()], "crystal-notebook.csv"))}>
          <Icon name={icons.download}/>
          "Download"
        </button>
        <button class="primary" autofocus on.click={@is_open = false}>"Close"</button>
      </footer>
    </dialog.Dialog>
  }
}

// These are in the order of a row's fields.
table Heading | title: Str {
  vapor       | "Vapor, %"
  shape       | "Shape"
  clouds      | "Clouds"
  length      | "Length, cells"
  rate        | "Rate, layers/s"
  spacing     | "Spacing, cells"
}

data Line { index: Size, texts: List<Text> }
Line is fields.Fields

view Rows(rows: List<Row>) {
  live columns = Heading.all.map(
    heading => data_table.column(
      heading.name,
      heading.title,
      numeric: heading is not :shape | :clouds,
      has_data: false,
    )
  ) + [data_table.actions_column("Remove", width: 48)]
  live lines = List.filled_by(rows.size, index => Line { index, texts: rows[index].fields() })
  live table =
    data_table.table(@lines, line => "{line.index}", @columns, Query { page_size: max_rows })

  <data_table.Table
    table={@table}
    class="rows"
    label="Recordings"
    empty="Lay a ruler and press Record to add a row."
    cards={false}
    tabindex="-1"
  >
    view cell(line, field) {
      if Heading.from_name(field) is some(heading) {
        text = line.texts[Int(heading)]
        if text.is_empty() { {dash} } else { {text} }
      } else {
        <button
          class="ghost icon small"
          aria-label="Remove row {line.index + 1}"
          on.click={recorder.remove_row(line.index)}
        >
          <Icon name={icons.x}/>
        </button>
      }
    }
  </data_table.Table>
}
