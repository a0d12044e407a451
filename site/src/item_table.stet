// Every open item, for a lead to sort, search and filter.
import fields
import extra/data_table { DataTable }
import /share/bidi
import ../../src/listing { OpenItem }
import ./badges
import ./isolated { Isolated }

data Row {
  id: Text,
  title: Text,
  owner: Text,
  held_up: Int,
  age: Int,
  freshness: Text,
  waits_for: Text,
}

Row is fields.Fields

fn Row.new(item: OpenItem) -> Row {
  var names = Map<Text, Text>()
  for needed in item.needs {
    name = bidi.isolate(needed.owner)
    names[needed.owner_id] = match needed.away_through {
      some(last) => "{name} ({badges.away_text(last)})"
      none => name
    }
  }

  Row {
    id: item.card.id,
    title: item.card.title,
    owner: item.card.owner,
    held_up: item.held_up,
    age: item.card.age,
    freshness: if item.card.is_stale { "Stale" } else { "Fresh" },
    waits_for: names.values().join(", "),
  }
}

pub view ItemTable(items: [OpenItem]) {
  live rows = items.map(item => Row(item)).sorted_by(row => -row.age)
  live columns = [
    data_table.column("title", "Item"),
    data_table.column("owner", "Owner", filter: true),
    data_table.column("waits_for", "Waiting for"),
    data_table.column("held_up", "Holds up", numeric: true),
    data_table.column("age", "Days old", numeric: true),
    data_table.column("freshness", "Freshness", filter: true),
  ]
  live table = data_table.table(@rows, row => row.id, @columns, default_sort: "-held_up")

  <DataTable table={@table} label="Open items" empty="Nobody has an open item.">
    view cell(row, field) {
      if field == "freshness" {
        <span class="status" class.warning={row.freshness == "Stale"}>{row.freshness}</span>
      } else if field == "title" or field == "owner" {
        <Isolated text={@table.cell_text(row, field)}/>
      } else {
        {@table.cell_text(row, field)}
      }
    }
  </DataTable>
}
