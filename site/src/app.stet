import site
import widgets/dialog
import widgets/toasts
import widgets/tooltips
import ./address
import ./desk
import ./rules/appointment { Appointment }
import ./screens/call/screen { CallScreen }
import ./screens/frame { NotFound, OtherVersions, SaveWarning, SectionLinks, TopBar }
import ./screens/home { Home }
import ./screens/prepare { Prepare }
import ./screens/take_home { TakeHome }
import ./shelf

const config = site.Config { base: "./" }

// An appointment is erased only after the adviser has said yes to erasing that one.
claim before shelf.appointments.remove(id) {
  (any home.agrees_to_erase(asked_about) returned true { asked_about.id == id })
    or any home.agrees_to_erase_unreadable(ids) returned true { ids.has(id) }
}

view Page() {
  if desk.cannot_save { <SaveWarning/> }
  if address.appointment_id is some(id) {
    if desk.find(id) is some(appointment) {
      <AppointmentScreen key={id} appointment={appointment}/>
    } else if not desk.is_loading {
      <NotFound/>
    }
  } else {
    <Home/>
  }
  <dialog.ConfirmDialog/>
  <toasts.ToastList/>
  <tooltips.Tooltips/>
}

view AppointmentScreen(appointment: Appointment) {
  <TopBar><SectionLinks appointment={appointment}/></TopBar>
  <OtherVersions appointment={appointment}/>
  match address.section {
    :prepare => <Prepare appointment={appointment}/>
    :call => <CallScreen appointment={appointment}/>
    :sheet => <TakeHome appointment={appointment}/>
  }
}
