stations north south
household Rivera Ann Ben
at north move F1 for Ann from Elm to Dorm on 2027-01-01
at north move F2 for Rivera from Elm to Oak on 2027-03-01
at north move F3 for Ann from Dorm to Flat on 2027-04-01
at south move F4 for Ann from Dorm to Elm on 2027-02-01
settle
#> Settled after 3 rounds.

at north sort Ann at Elm on 2027-05-01
#> Letter for Ann at Elm, sorted on 2027-05-01
#>   north: HOLD for a supervisor: concurrent orders F3, F4 lead different ways from Dorm
#>     From Elm:
#>       F1 (Ann moves to Dorm on 2027-01-01): followed
#>       F2 (the Rivera household moves to Oak on 2027-03-01): overridden by Ann's own order
#>     From Dorm:
#>       F4 (Ann moves to Elm on 2027-02-01): conflicts with F3
#>       F3 (Ann moves to Flat on 2027-04-01): conflicts with F4

at north move F5 for Ann from Dorm to Flat on 2027-04-01
at north sort Ann at Elm on 2027-05-01
#> Letter for Ann at Elm, sorted on 2027-05-01
#>   north: DELIVER to Flat
#>     From Elm:
#>       F1 (Ann moves to Dorm on 2027-01-01): followed
#>       F2 (the Rivera household moves to Oak on 2027-03-01): overridden by Ann's own order
#>     From Dorm:
#>       F4 (Ann moves to Elm on 2027-02-01): replaced by F5
#>       F3 (Ann moves to Flat on 2027-04-01): replaced by F5
#>       F5 (Ann moves to Flat on 2027-04-01): followed
#>     From Flat: no orders

at north sort Ann at Dorm on 2027-05-01
#> Letter for Ann at Dorm, sorted on 2027-05-01
#>   north: DELIVER to Flat
#>     From Dorm:
#>       F4 (Ann moves to Elm on 2027-02-01): replaced by F5
#>       F3 (Ann moves to Flat on 2027-04-01): replaced by F5
#>       F5 (Ann moves to Flat on 2027-04-01): followed
#>     From Flat: no orders

at north sort Ben at Elm on 2027-05-01
#> Letter for Ben at Elm, sorted on 2027-05-01
#>   north: DELIVER to Oak
#>     From Elm:
#>       F2 (the Rivera household moves to Oak on 2027-03-01): followed
#>     From Oak: no orders

#> Network: 3 rounds, 14 packets sent, 0 lost, 0 duplicated, 0 crashes.
