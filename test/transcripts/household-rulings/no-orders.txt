stations north south
household Rivera Ann Ben
at north move F1 for Ann from Elm to Pine on 2027-01-10
at south move F2 for Ann from Elm to Ash on 2027-01-12
at north rule R1 for Rivera from Elm to Pine on 2027-01-15

#> Network: 0 rounds, 0 packets sent, 0 lost, 0 duplicated, 0 crashes.
