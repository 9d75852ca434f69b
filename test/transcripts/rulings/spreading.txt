stations north south harbor west
household Rivera Ben Ann
offline harbor
crash west
at north move F0 for Rivera from Quay to Elm on 2027-01-01
at north move F1 for Rivera from Elm to Pine on 2027-01-10
at south move F2 for Rivera from Elm to Ash on 2027-01-12
at south stay F3 for Ann from Pine to Lodge on 2027-01-18 through 2027-01-25
settle
#> Settled after 6 rounds, without harbor, west.

holds on 2027-01-15
#> Holds on 2027-01-15
#>   north, south: 4 holds
#>     Ben at Quay: concurrent orders F1, F2 lead different ways from Elm
#>     Ben at Elm: concurrent orders F1, F2 lead different ways from Elm
#>     Ann at Quay: concurrent orders F1, F2 lead different ways from Elm
#>     Ann at Elm: concurrent orders F1, F2 lead different ways from Elm
#>   harbor: no holds
#>   west: down, and can't sort

at west rule R0 for Ann from Elm to Ash on 2027-01-15
#> Refused: west is down, and can't accept ruling R0.

at north rule R1 for Ann from Elm to Pine on 2027-01-15 through 2027-01-20
crash north
restart north
holds on 2027-01-15
#> Holds on 2027-01-15
#>   north: 2 holds
#>     Ben at Quay: concurrent orders F1, F2 lead different ways from Elm
#>     Ben at Elm: concurrent orders F1, F2 lead different ways from Elm
#>   south: 4 holds
#>     Ben at Quay: concurrent orders F1, F2 lead different ways from Elm
#>     Ben at Elm: concurrent orders F1, F2 lead different ways from Elm
#>     Ann at Quay: concurrent orders F1, F2 lead different ways from Elm
#>     Ann at Elm: concurrent orders F1, F2 lead different ways from Elm
#>   harbor: no holds
#>   west: down, and can't sort

settle
#> Settled after 3 rounds, without harbor, west.

at south sort Ann at Elm on 2027-01-14
#> Letter for Ann at Elm, sorted on 2027-01-14
#>   south: HOLD for a supervisor: concurrent orders F1, F2 lead different ways from Elm
#>     From Elm:
#>       F1 (the Rivera household moves to Pine on 2027-01-10): conflicts with F2
#>       F2 (the Rivera household moves to Ash on 2027-01-12): conflicts with F1
#>     Ruling R1 (Elm to Pine from 2027-01-15 through 2027-01-20): not started yet

at south sort Ann at Elm on 2027-01-15
#> Letter for Ann at Elm, sorted on 2027-01-15
#>   south: DELIVER to Pine
#>     From Elm:
#>       F1 (the Rivera household moves to Pine on 2027-01-10): conflicts with F2
#>       F2 (the Rivera household moves to Ash on 2027-01-12): conflicts with F1
#>     Ruling R1 (Elm to Pine from 2027-01-15 through 2027-01-20): followed
#>     From Pine:
#>       F3 (Ann stays at Lodge from 2027-01-18 through 2027-01-25): not started yet

at south sort Ann at Quay on 2027-01-20
#> Letter for Ann at Quay, sorted on 2027-01-20
#>   south: DELIVER to Lodge
#>     From Quay:
#>       F0 (the Rivera household moves to Elm on 2027-01-01): followed
#>     From Elm:
#>       F1 (the Rivera household moves to Pine on 2027-01-10): conflicts with F2
#>       F2 (the Rivera household moves to Ash on 2027-01-12): conflicts with F1
#>     Ruling R1 (Elm to Pine from 2027-01-15 through 2027-01-20): followed
#>     From Pine:
#>       F3 (Ann stays at Lodge from 2027-01-18 through 2027-01-25): followed
#>     From Lodge: no orders

at south sort Ann at Elm on 2027-01-21
#> Letter for Ann at Elm, sorted on 2027-01-21
#>   south: HOLD for a supervisor: concurrent orders F1, F2 lead different ways from Elm
#>     From Elm:
#>       F1 (the Rivera household moves to Pine on 2027-01-10): conflicts with F2
#>       F2 (the Rivera household moves to Ash on 2027-01-12): conflicts with F1
#>     Ruling R1 (Elm to Pine from 2027-01-15 through 2027-01-20): over

at south sort Ben at Elm on 2027-01-15
#> Letter for Ben at Elm, sorted on 2027-01-15
#>   south: HOLD for a supervisor: concurrent orders F1, F2 lead different ways from Elm
#>     From Elm:
#>       F1 (the Rivera household moves to Pine on 2027-01-10): conflicts with F2
#>       F2 (the Rivera household moves to Ash on 2027-01-12): conflicts with F1

#> Network: 9 rounds, 23 packets sent, 15 lost, 0 duplicated, 2 crashes.
