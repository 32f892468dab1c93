// Which dialog is open. It's drawn apart from the board, so it outlasts the column that opened it.
import page
import widgets/dialog
import ../rules/comparison { Column }
import ../state
import ./bill { BillDialog }
import ./hotel_form { HotelForm }
import ./scales_form { ScalesForm }
import ./timetable { Timetable }
import ./tour_form { TourForm }

pub type Subject = tour | scales | hotel(id: Text) | timetable(id: Text) | bill(id: Text)

var subject: Subject? = none

pub fn open(wanted: Subject) {
  state.catch_up()
  @subject = wanted
}

pub fn add_hotel() { open(:hotel(page.uuid())) }

pub view OpenDialog() {
  shown = @subject else return

  match shown {
    :tour => <TourForm on.close={@subject = none}/>
    :scales => <ScalesForm on.close={@subject = none}/>
    :hotel(id) => <HotelForm id={id} on.close={@subject = none}/>
    :timetable(id) => <ForHotel id={id} label="Timetable">
      view found(column) { <Timetable column={column} on.close={@subject = none}/> }
    </ForHotel>
    :bill(id) => <ForHotel id={id} label="Bill">
      view found(column) { <BillDialog column={column} on.close={@subject = none}/> }
    </ForHotel>
  }
}

view ForHotel(id: Str, label: Str, found: view(Column)) {
  if state.columns.first_where(it => it.id == id) is some(column) {
    found(column)
  } else {
    <dialog.Dialog aria-label={label} on.close={@subject = none}>
      <p>"This hotel has been removed in another tab."</p>
      <button on.click={@subject = none}>"Close"</button>
    </dialog.Dialog>
  }
}
