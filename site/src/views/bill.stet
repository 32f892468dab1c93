// One hotel's bill, line by line, and the rooms to book.
import fields
import extra/data_table
import ../rules/billing { Bill }
import ../rules/comparison { Column }
import ../rules/rooms { Rooms }
import ../rules/tour { Currency }
import ../state
import ../wording { money_text, rooms_text, shortage_cause_text, shortage_text }
import ./print_dialog { PrintDialog }

data Entry is fields.Fields { item: Text, quantity: Text = "", rate: Text = "", amount: Text }

const entry_columns = [
  data_table.column("item", "Item", sortable: false, cell_class: "wrap"),
  data_table.column("quantity", "Qty", sortable: false, numeric: true),
  data_table.column("rate", "Rate", sortable: false, numeric: true),
  data_table.column("amount", "Amount", sortable: false, numeric: true),
]

live currency = state.plan.tour.currency

pub view BillDialog(column: Column, on.close) {
  <PrintDialog heading="The bill at {column.hotel.name}" label="Bill" on.close={on.close()}>
    <Itemised bill={column.bill} rooms={column.trial.rooms}/>
  </PrintDialog>
}

// These show only on paper, where a bill can't be opened.
pub view WinnersBills() {
  for column in state.columns {
    if not state.winner_ids.has(column.id) { continue }
    <section class="printed">
      <h2>"The bill at {column.hotel.name}"</h2>
      <Itemised bill={column.bill} rooms={column.trial.rooms}/>
    </section>
  }
}

view Itemised(bill: Bill, rooms: Rooms) {
  live entry_table = data_table.table(entries(bill, @currency), row => row.item, entry_columns)

  <div class="bill">
    <data_table.Table table={@entry_table} label="Lines of the bill" cards={false}/>
    <p>"That’s {money_text(bill.per_passenger, @currency)} for each passenger."</p>
    <p>"Rooms to book: " <b>{rooms_text(rooms)}</b> "."</p>
    if rooms.missing_twins > 0 {
      <p class="danger">
        "{shortage_text(rooms)}. {shortage_cause_text(rooms)} It’s billed as though it had enough."
      </p>
    }
  </div>
}

fn entries(bill: Bill, currency: Currency) -> List<Entry> {
  lines = bill.lines.map(line => Entry {
    item: line.charge.label,
    quantity: "{line.quantity}",
    rate: money_text(line.rate, currency),
    amount: money_text(line.amount, currency),
  })

  lines + [Entry { item: "Total", amount: money_text(bill.total, currency) }]
}
