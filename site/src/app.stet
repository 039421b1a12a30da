// Each screen gives its own address.
import calls { CallError }
import ./screens/character
import ./screens/characters
import ./screens/layout { Layout, NotFound }
import ./screens/practice
import ./screens/progress
import ./screens/tutor

view UnknownAddress(_: CallError) at else in Layout { <NotFound what="page"/> }
