stations north south harbor
household Rivera Ann Ben
household Okafor Chidi
household Lindqvist Dagny

# A chain: the Riveras move, and Ann spends the holidays away without them.
at north move F1 for Rivera from "1 Elm St" to "9 Oak Ave" on 2027-03-01
at south stay F2 for Ann from "9 Oak Ave" to "Ski Lodge" on 2027-12-18 through 2027-12-27
settle
sort Ann at "1 Elm St" on 2027-12-20
sort Ben at "1 Elm St" on 2027-12-20

# A move back home looks like a loop, but its dates tell where Chidi lives.
at north move F3 for Okafor from "4 Quay Rd" to "7 Hill Ln" on 2027-02-01
at harbor move F4 for Okafor from "7 Hill Ln" to "4 Quay Rd" on 2027-11-01

# A real loop: both of Dagny's orders start on one day.
at south move F5 for Lindqvist from "2 Mill Way" to "5 Fen Ct" on 2027-06-01
at harbor move F6 for Lindqvist from "5 Fen Ct" to "2 Mill Way" on 2027-06-01
settle
sort Chidi at "7 Hill Ln" on 2027-12-20
sort Dagny at "2 Mill Way" on 2027-12-20

# In a storm, two counters take different orders for Ben.
offline north south
at north move F7 for Ben from "9 Oak Ave" to "3 Pine Pl" on 2027-12-10
at south move F8 for Ben from "9 Oak Ave" to "8 Ash Row" on 2027-12-12
online north south
settle
sort Ben at "9 Oak Ave" on 2027-12-21

# The supervisor asks Ben, and cancels the wrong one.
at harbor cancel F8
at harbor sort Ben at "9 Oak Ave" on 2027-12-21

# A cancellation gets everywhere before its order, whose station has crashed.
at harbor stay F9 for Chidi from "4 Quay Rd" to "Sea Hotel" on 2027-12-22 through 2027-12-29
crash harbor
at north cancel F9
settle
restart harbor
settle
sort Chidi at "4 Quay Rd" on 2027-12-23
