// Each net's and each tank's share of the season.
import fields
import extra/data_table
import ../rules/outcome { Outcome }
import ./units { liters }

data NetRow { name: Text, caught: Int, robbed: Int, spilled: Int }
data TankRow { name: Text, holds: Int, fullest: Int, empty_days: Int }

pub NetRow is fields.Fields
pub TankRow is fields.Fields

fn net_rows(outcome: Outcome) -> List<NetRow> {
  var rows = List<NetRow>()
  for node, part in outcome.works.parts {
    if part.id is not :net(_) { continue }
    rows.push(NetRow {
      name: part.name,
      caught: outcome.caught_by(node),
      robbed: outcome.robbed[node],
      spilled: outcome.spilled_by(node),
    })
  }

  rows
}

// A tank is fullest at dawn, and emptiest in the evening.
fn tank_rows(outcome: Outcome) -> List<TankRow> {
  var rows = List<TankRow>()
  for node, part in outcome.works.parts {
    if part.id is not :tank(_) { continue }
    rows.push(TankRow {
      name: part.name,
      holds: part.node.holds(),
      fullest: outcome.days.map(day => day.night.accounts[node].held).max() else 0,
      empty_days: outcome.days.count(day => day.daytime.accounts[node].held == 0),
    })
  }

  rows
}

pub view Accounts(outcome: Outcome) {
  <section class="sheet accounts" aria-label="Nets and tanks">
    <NetTable rows={net_rows(outcome)}/>
    <TankTable rows={tank_rows(outcome)}/>
  </section>
}

view NetTable(rows: List<NetRow>) {
  live columns = [
    data_table.column("name", "Net"),
    data_table.column("caught", "Caught", numeric: true),
    data_table.column("robbed", "Robbed", numeric: true),
    data_table.column("spilled", "Spilled", numeric: true),
  ]
  live table = data_table.table(rows, row => row.name, @columns, is_paged: false)

  <data_table.Table table={@table} label="Nets" id="nets" empty="There were no nets." cards={false}>
    view cell(row, field) {
      match field {
        "caught" => "{liters(row.caught)}"
        "robbed" => "{liters(row.robbed)}"
        "spilled" => "{liters(row.spilled)}"
        else => "{row.name}"
      }
    }
  </data_table.Table>
}

view TankTable(rows: List<TankRow>) {
  live columns = [
    data_table.column("name", "Tank"),
    data_table.column("holds", "Holds", numeric: true),
    data_table.column("fullest", "Fullest", numeric: true),
    data_table.column("empty_days", "Empty", numeric: true),
  ]
  live table = data_table.table(rows, row => row.name, @columns, is_paged: false)

  <data_table.Table
    table={@table}
    label="Tanks"
    id="tanks"
    empty="There were no tanks."
    cards={false}
  >
    view cell(row, field) {
      match field {
        "holds" => "{liters(row.holds)}"
        "fullest" => "{liters(row.fullest)}"
        "empty_days" => "{row.empty_days.with_noun("day", "days")}"
        else => "{row.name}"
      }
    }
  </data_table.Table>
}
