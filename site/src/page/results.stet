// A comparison's results, as a table and as dots on a time line.
import fields
import icons { Icon }
import extra/data_table { column }
import ./standing { Standing }
import ./wording { minutes_and_seconds }
import ../comparing/comparison { Report }
import ../comparing/verdict { Series }
import ../rules/pace { steps_per_second }

// A round that hasn't been finished has a dash.
data Row {
  recipe: Text,
  first: Text,
  second: Text,
  third: Text,
  fourth: Text,
  fifth: Text,
  typical: Text,
}

Row is fields.Fields

const round_fields: List<Text> = ["first", "second", "third", "fourth", "fifth"]

fn Row.of(series: Series) -> Row {
  shown = List.filled_by(5, round => series.results.get(round).map(wording.result_of) else "–")
  Row {
    recipe: wording.amounts(series.recipe),
    first: shown[0],
    second: shown[1],
    third: shown[2],
    fourth: shown[3],
    fifth: shown[4],
    typical: series.typical().map(wording.result_of) else "–",
  }
}

pub view Results(report: Report, on.close) {
  live columns = [column("recipe", "Recipe", sortable: false, width: 190)]
    + List.filled_by(
      report.rounds,
      k => column(round_fields[k], "Round {k + 1}", sortable: false, width: 86, numeric: true),
    )
    + [column("typical", "Typical", sortable: false, width: 82, numeric: true)]
  live table =
    data_table.table(report.table.map(Row.of), row => row.recipe, @columns, is_paged: false)

  <section class="results">
    <header>
      <h2><Standing report={report}/></h2>
      <button class="ghost icon" aria-label="Close the results" on.click={on.close()}>
        <Icon name={icons.x}/>
      </button>
    </header>
    <data_table.Table table={@table} label="Results of each round" class="figures"/>
    <TimeLine table={report.table}/>
    <p class="muted">
      "The typical result is the middle one, or the shorter of the middle two. After at least three "
      "rounds, each result of one recipe is paired with each of another. It beats the other if it's "
      "longer, in whole seconds, in five sixths of the pairs: 8 of 9, 14 of 16 or 21 of 25. A tie "
      "counts for neither, and “over 3:00” is longer than any time. If only one recipe is unbeaten, it "
      "lasts longest."
    </p>
  </section>
}

// The seconds that the time line covers, which is whole half minutes.
fn span_of(table: [Series]) -> Int {
  longest = table.flat_map(series => series.results.map(one => one.seconds())).max() else 0
  30 * max(longest.ceil_div(30), 1)
}

// Each round's dot is a little lower than the last, so that equal results don't hide each other.
view TimeLine(table: [Series]) {
  span = span_of(table)

  <div class="time-line" role="img" aria-label="The same results, as dots on one time line">
    for jar, series in table key jar {
      <span class="name">{wording.amounts(series.recipe)}</span>
      <span class="track">
        for round, round_result in series.results key round {
          <span
            class="dot"
            class.over={round_result == :out_of_time}
            style.left="{100 * F64(round_result.seconds()) / F64(span)}%"
            style.top="{14 + 18 * round}%"
          ></span>
        }
      </span>
    }
    <span class="axis">
      for third in 0..=3 {
        <span class="tick">{minutes_and_seconds(third * span / 3 * steps_per_second)}</span>
      }
    </span>
  </div>
}
