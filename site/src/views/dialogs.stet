// Which dialog is open. It's drawn apart from the board, so it outlasts the column that opened it.
import page
import ./hotel_form { HotelForm }
import ./scales_form { ScalesForm }
import ./tour_form { TourForm }

pub type Subject = tour | scales | hotel(id: Text)

var subject: Subject? = none

pub fn open(wanted: Subject) { @subject = wanted }

pub fn add_hotel() { open(:hotel(page.uuid())) }

pub view OpenDialog() {
  shown = @subject else return

  match shown {
    :tour => <TourForm on.close={@subject = none}/>
    :scales => <ScalesForm on.close={@subject = none}/>
    :hotel(id) => <HotelForm id={id} on.close={@subject = none}/>
  }
}
