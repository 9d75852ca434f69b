stations north south
household Rivera Ann Ben
at north move F1 for Ann from Elm to Dorm on 2027-01-10
at north move F2 for Ann from Dorm to Elm on 2027-01-10
at north move F3 for Rivera from Elm to Pine on 2027-01-10
at south move F4 for Rivera from Elm to Ash on 2027-01-10
settle
#> Settled after 3 rounds.

at north rule R1 for Rivera from Elm to Pine on 2027-01-15
at north sort Ann at Elm on 2027-01-15
#> Letter for Ann at Elm, sorted on 2027-01-15
#>   north: HOLD for a supervisor: orders F1, F2 form a loop that dates can't resolve
#>     From Elm:
#>       F3 (the Rivera household moves to Pine on 2027-01-10): overridden by Ann's own order
#>       F4 (the Rivera household moves to Ash on 2027-01-10): overridden by Ann's own order
#>       F1 (Ann moves to Dorm on 2027-01-10): followed
#>     From Dorm:
#>       F2 (Ann moves to Elm on 2027-01-10): followed
#>     Ruling R1 (the Rivera household, Elm to Pine from 2027-01-15): overridden by Ann's own order

at north holds on 2027-01-15
#> Holds on 2027-01-15
#>   north: 2 holds
#>     Ann at Elm: orders F1, F2 form a loop that dates can't resolve
#>     Ann at Dorm: orders F2, F1 form a loop that dates can't resolve

#> Network: 3 rounds, 14 packets sent, 0 lost, 0 duplicated, 0 crashes.
