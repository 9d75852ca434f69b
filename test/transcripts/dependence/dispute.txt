stations north south
household Rivera Ann Ben
at north move F1 for Rivera from Elm to Pine on 2027-01-01
at north move F2 for Ann from Pine to Dorm on 2027-02-01
at south move F3 for Ann from Pine to Elm on 2027-02-01
at north move F4 for Rivera from Pine to Elm on 2027-03-01
at north move F5 for Rivera from Elm to Oak on 2027-04-01
settle
#> Settled after 3 rounds.

at north sort Ann at Elm on 2027-05-01
#> Letter for Ann at Elm, sorted on 2027-05-01
#>   north: HOLD for a supervisor: concurrent orders F2, F3 lead different ways from Pine
#>     From Elm:
#>       F1 (the Rivera household moves to Pine on 2027-01-01): replaced by F5
#>       F5 (the Rivera household moves to Oak on 2027-04-01): followed
#>     From Oak: no orders
#>     That depends on the hold at Pine
#>     From Pine:
#>       F2 (Ann moves to Dorm on 2027-02-01): conflicts with F3
#>       F3 (Ann moves to Elm on 2027-02-01): conflicts with F2
#>       F4 (the Rivera household moves to Elm on 2027-03-01): overridden by Ann's own order

at north sort Ann at Oak on 2027-05-01
#> Letter for Ann at Oak, sorted on 2027-05-01
#>   north: DELIVER to Oak
#>     From Oak: no orders

at north sort Ben at Elm on 2027-05-01
#> Letter for Ben at Elm, sorted on 2027-05-01
#>   north: DELIVER to Oak
#>     From Elm:
#>       F1 (the Rivera household moves to Pine on 2027-01-01): ended by the return home from Pine on 2027-03-01 (F4)
#>       F5 (the Rivera household moves to Oak on 2027-04-01): followed
#>     From Oak: no orders

at north holds on 2027-05-01
#> Holds on 2027-05-01
#>   north: 2 holds
#>     Ann at Elm: concurrent orders F2, F3 lead different ways from Pine
#>     Ann at Pine: concurrent orders F2, F3 lead different ways from Pine

at north rule R1 for Ann from Pine to Dorm on 2027-05-01
at north sort Ann at Elm on 2027-05-01
#> Letter for Ann at Elm, sorted on 2027-05-01
#>   north: DELIVER to Dorm
#>     From Elm:
#>       F1 (the Rivera household moves to Pine on 2027-01-01): replaced by F5
#>       F5 (the Rivera household moves to Oak on 2027-04-01): followed
#>     From Oak: no orders
#>     That depends on the hold at Pine
#>     From Pine:
#>       F2 (Ann moves to Dorm on 2027-02-01): conflicts with F3
#>       F3 (Ann moves to Elm on 2027-02-01): conflicts with F2
#>       F4 (the Rivera household moves to Elm on 2027-03-01): overridden by Ann's own order
#>     Ruling R1 (Pine to Dorm from 2027-05-01): followed
#>     From Dorm: no orders

at north rule R2 for Ann from Pine to Elm on 2027-05-02
at north sort Ann at Pine on 2027-05-02
#> Letter for Ann at Pine, sorted on 2027-05-02
#>   north: DELIVER to Oak
#>     From Pine:
#>       F2 (Ann moves to Dorm on 2027-02-01): conflicts with F3
#>       F3 (Ann moves to Elm on 2027-02-01): conflicts with F2
#>       F4 (the Rivera household moves to Elm on 2027-03-01): overridden by Ann's own order
#>     Ruling R1 (Pine to Dorm from 2027-05-01): replaced by R2
#>     Ruling R2 (Pine to Elm from 2027-05-02): followed
#>     From Elm:
#>       F1 (the Rivera household moves to Pine on 2027-01-01): replaced by F5
#>       F5 (the Rivera household moves to Oak on 2027-04-01): followed
#>     From Oak: no orders

at north holds on 2027-05-02
#> Holds on 2027-05-02
#>   north: no holds

#> Network: 3 rounds, 16 packets sent, 0 lost, 0 duplicated, 0 crashes.
