stations north south
household Rivera Ann Ben
at north move F1 for Rivera from Elm to Flat on 2027-01-01
at north move F2 for Ann from Flat to Dorm on 2027-02-01
at south move F3 for Ann from Dorm to Flat on 2027-02-01
at north move F4 for Rivera from Flat to Elm on 2027-03-01
at north move F5 for Rivera from Elm to Oak on 2027-04-01
settle
#> Settled after 3 rounds.

at north sort Ann at Elm on 2027-05-01
#> Letter for Ann at Elm, sorted on 2027-05-01
#>   north: HOLD for a supervisor: orders F2, F3 form a loop that dates can't resolve
#>     From Elm:
#>       F1 (the Rivera household moves to Flat on 2027-01-01): replaced by F5
#>       F5 (the Rivera household moves to Oak on 2027-04-01): followed
#>     From Oak: no orders
#>     That depends on the hold at Flat
#>     From Flat:
#>       F2 (Ann moves to Dorm on 2027-02-01): followed
#>       F4 (the Rivera household moves to Elm on 2027-03-01): overridden by Ann's own order
#>     From Dorm:
#>       F3 (Ann moves to Flat on 2027-02-01): followed

at north holds on 2027-05-01
#> Holds on 2027-05-01
#>   north: 3 holds
#>     Ann at Elm: orders F2, F3 form a loop that dates can't resolve
#>     Ann at Flat: orders F2, F3 form a loop that dates can't resolve
#>     Ann at Dorm: orders F3, F2 form a loop that dates can't resolve

at north rule R1 for Ann from Flat to Dorm on 2027-05-01
at north sort Ann at Elm on 2027-05-01
#> Letter for Ann at Elm, sorted on 2027-05-01
#>   north: DELIVER to Dorm
#>     From Elm:
#>       F1 (the Rivera household moves to Flat on 2027-01-01): replaced by F5
#>       F5 (the Rivera household moves to Oak on 2027-04-01): followed
#>     From Oak: no orders
#>     That depends on the hold at Flat
#>     From Flat:
#>       F2 (Ann moves to Dorm on 2027-02-01): followed
#>       F4 (the Rivera household moves to Elm on 2027-03-01): overridden by Ann's own order
#>     From Dorm:
#>       F3 (Ann moves to Flat on 2027-02-01): followed
#>     Ruling R1 (Flat to Dorm from 2027-05-01): followed

at north holds on 2027-05-01
#> Holds on 2027-05-01
#>   north: no holds

#> Network: 3 rounds, 16 packets sent, 0 lost, 0 duplicated, 0 crashes.
