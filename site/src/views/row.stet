import ../rules/comparison { Column }
import ../state

// One band of the board: its controls, and then a cell for each hotel.
pub view Row(children: view(), cell: view(Column), ...tr) {
  <tr ...>
    <th scope="row"><div class="controls">children()</div></th>
    for column in state.columns {
      <td class.wins={state.winner_ids.has(column.id)} class.out={not column.trial.works()}>
        cell(column)
      </td>
    }
  </tr>
}
