stations north south
household Rivera Ann Ben
at north move F1 for Rivera from Elm to Pine on 2027-01-10
at south move F2 for Rivera from Elm to Ash on 2027-01-12
at north move F3 for Ann from Elm to Dorm on 2027-01-10
at south move F4 for Ann from Elm to Flat on 2027-01-12
settle
#> Settled after 3 rounds.

at north rule R1 for Rivera from Elm to Pine on 2027-01-15
at north sort Ann at Elm on 2027-01-15
#> Letter for Ann at Elm, sorted on 2027-01-15
#>   north: HOLD for a supervisor: concurrent orders F3, F4 lead different ways from Elm
#>     From Elm:
#>       F1 (the Rivera household moves to Pine on 2027-01-10): overridden by Ann's own order
#>       F3 (Ann moves to Dorm on 2027-01-10): conflicts with F4
#>       F2 (the Rivera household moves to Ash on 2027-01-12): overridden by Ann's own order
#>       F4 (Ann moves to Flat on 2027-01-12): conflicts with F3
#>     Ruling R1 (the Rivera household, Elm to Pine from 2027-01-15): overridden by Ann's own order

at north sort Ben at Elm on 2027-01-15
#> Letter for Ben at Elm, sorted on 2027-01-15
#>   north: DELIVER to Pine
#>     From Elm:
#>       F1 (the Rivera household moves to Pine on 2027-01-10): conflicts with F2
#>       F2 (the Rivera household moves to Ash on 2027-01-12): conflicts with F1
#>     Ruling R1 (the Rivera household, Elm to Pine from 2027-01-15): followed
#>     From Pine: no orders

at north holds on 2027-01-15
#> Holds on 2027-01-15
#>   north: 1 hold
#>     Ann at Elm: concurrent orders F3, F4 lead different ways from Elm

at north rule R2 for Ann from Elm to Dorm on 2027-01-15
at north sort Ann at Elm on 2027-01-15
#> Letter for Ann at Elm, sorted on 2027-01-15
#>   north: DELIVER to Dorm
#>     From Elm:
#>       F1 (the Rivera household moves to Pine on 2027-01-10): overridden by Ann's own order
#>       F3 (Ann moves to Dorm on 2027-01-10): conflicts with F4
#>       F2 (the Rivera household moves to Ash on 2027-01-12): overridden by Ann's own order
#>       F4 (Ann moves to Flat on 2027-01-12): conflicts with F3
#>     Ruling R1 (the Rivera household, Elm to Pine from 2027-01-15): overridden by Ann's own ruling
#>     Ruling R2 (Elm to Dorm from 2027-01-15): followed
#>     From Dorm: no orders

#> Network: 3 rounds, 14 packets sent, 0 lost, 0 duplicated, 0 crashes.
