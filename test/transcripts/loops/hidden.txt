stations north
household Rivera Ann Ben
at north move F1 for Ann from Elm to Dorm on 2027-01-01
at north move F2 for Ann from Dorm to Elm on 2027-02-01
at north move F3 for Rivera from Elm to Oak on 2027-03-01
at north move F4 for Rivera from Oak to Elm on 2027-03-01
at north sort Ann at Dorm on 2027-03-10
#> Letter for Ann at Dorm, sorted on 2027-03-10
#>   north: HOLD for a supervisor: orders F3, F4 form a loop that dates can't resolve
#>     From Dorm:
#>       F2 (Ann moves to Elm on 2027-02-01): followed
#>     From Elm:
#>       F1 (Ann moves to Dorm on 2027-01-01): ended by the return home from Dorm on 2027-02-01 (F2)
#>       F3 (the Rivera household moves to Oak on 2027-03-01): followed
#>     From Oak:
#>       F4 (the Rivera household moves to Elm on 2027-03-01): followed

#> Network: 0 rounds, 0 packets sent, 0 lost, 0 duplicated, 0 crashes.
