// The notebook, as a table in a dialog.
import fields
import extra/data_table { column }
import widgets/dialog
import ./wording { minutes_and_seconds }
import ../notebook { Entry }
import ../recipe { Recipe }

data Row {
  oil: Int,
  vinegar: Int,
  mustard: Int,
  whisking: Text,
  tries: Int,
  latest: Int,
  longest: Int,
}

Row is fields.Fields

fn Row.of(entry: Entry) -> Row {
  Entry { recipe, kind, tries, latest, longest } = entry
  Recipe { oil, vinegar, mustard } = recipe
  Row { oil, vinegar, mustard, whisking: kind.label, tries, latest, longest }
}

pub view NotebookDialog(entries: [Entry], on.close) {
  live columns = [
    column("oil", "Oil", width: 64, numeric: true),
    column("vinegar", "Vinegar", width: 100, numeric: true),
    column("mustard", "Mustard", width: 100, numeric: true),
    column("whisking", "Whisking", width: 144),
    column("longest", "Longest", width: 100, numeric: true),
    column("latest", "Latest", width: 88, numeric: true),
    column("tries", "Tries", width: 72, numeric: true),
  ]
  live times = data_table.table(
    entries.map(Row.of),
    row => "{row.oil} {row.vinegar} {row.mustard} {row.whisking}",
    @columns,
    default_sort: "-longest",
    is_paged: false,
  )

  <dialog.Dialog class="notebook" aria-label="Notebook" on.close={on.close()}>
    <h2>"How long each recipe stayed blended"</h2>
    <p class="muted">
      "Standard means that the last whisking was the routine (from Whisk, Whisk all, Compare or an "
      "automatic round), begun on the whole recipe and run to its end with nothing added or taken "
      "out and nobody taking hold, and that no held whisk has been in the dressing since."
    </p>
    <data_table.Table
      table={@times}
      label="Recipes"
      class="figures"
      style.max-height="55vh"
      empty="A recipe is written down here when it separates."
    >
      view cell(row, field) {
        match field {
          "latest" => "{minutes_and_seconds(row.latest)}"
          "longest" => <b>{minutes_and_seconds(row.longest)}</b>
          else => "{@times.cell_text(row, field)}"
        }
      }
    </data_table.Table>
    <footer><button on.click={on.close()}>"Close"</button></footer>
  </dialog.Dialog>
}
