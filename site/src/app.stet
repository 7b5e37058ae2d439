import widgets/dialog
import ./desk
import ./screens/call/screen
import ./screens/frame { Frame, NotFound }
import ./screens/home
import ./screens/prepare
import ./screens/take_home

// An appointment is erased only after the adviser has said yes.
claim before desk.erase(_) { dialog.confirm returned true }

view Unknown() at else in Frame { <NotFound/> }
