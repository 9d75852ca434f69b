stations north south
household Rivera Ann Ben
at north move F1 for Rivera from Elm to Pine on 2027-01-10
at south move F2 for Rivera from Elm to Ash on 2027-01-12
settle
holds on 2027-01-15

# The supervisor reaches Ann, but not Ben.
at north rule R1 for Ann from Elm to Pine on 2027-01-15
settle
sort Ann at Elm on 2027-01-15
holds on 2027-01-15
