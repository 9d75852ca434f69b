stations north south
household Rivera Ann Ben
at north move F1 for Rivera from Elm to Oak on 2027-03-01
at south stay F2 for Ann from Oak to Lodge on 2027-12-18 through 2027-12-27
settle
sort Ann at Elm on 2027-12-20
sort Ben at Elm on 2027-12-20
