stations north south
household Rivera Ann Ben Cal
at north move F1 for Rivera from Elm to Pine on 2027-01-10
at south move F2 for Rivera from Elm to Ash on 2027-01-12
settle
holds on 2027-01-15

at north rule R1 for Rivera from Elm to Pine on 2027-01-15
settle
sort Cal at Elm on 2027-01-15
holds on 2027-01-15
