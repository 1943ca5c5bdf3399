import fields
import extra/data_table
import ../rules/gear { Gear, Kind }
import ../rules/ledger { Balance }
import ../rules/length { figure }

data Row { gear: Text, in_bags: Text, on_pitches: Text, written_off: Text, went_down: Text }
Row is fields.Fields

fn row<T>(gear: Str, balance: Balance<T>, show: fn(T) -> Text) -> Row {
  Row {
    gear,
    in_bags: show(balance.in_bags),
    on_pitches: show(balance.on_pitches),
    written_off: show(balance.written_off),
    went_down: show(balance.went_down),
  }
}

fn rows(gear: Gear) -> List<Row> {
  hardware =
    Kind.all.map(kind => row(kind.title, ledger.of_hardware(gear, kind), count => "{count}"))
  [row("Rope, m", ledger.of_rope(gear), figure)] + hardware
}

fn amount(field: Str, label: Str) -> data_table.Column {
  data_table.column(field, label, sortable: false, numeric: true)
}

pub view LedgerTable(gear: Gear) {
  live columns = [
    data_table.column("gear", "Gear", sortable: false),
    amount("in_bags", "In the bags"),
    amount("on_pitches", "On the pitches"),
    amount("written_off", "Written off"),
    amount("went_down", "Went down"),
  ]
  live table = data_table.table(rows(gear), it => it.gear, @columns)

  <section class="group ledger">
    <h2 class="caption">"It all adds up"</h2>
    <data_table.Table table={@table} label="Where the gear is" cards={false}/>
  </section>
}
