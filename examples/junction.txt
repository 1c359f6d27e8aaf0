# Two roads into a junction, and two out of it.
link north 300
link west  700
link south 400
link east  600
link lane  -     # nobody counted this one

route Hill   Port   via north south
route Hill   Market via north east
route Suburb Port   via west south
route Suburb Market via west east
route Hill   Suburb guess 25 via lane
