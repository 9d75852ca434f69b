stations north south
household Rivera Ann Ben
household Okafor Dee
at north move F1 for Rivera from Elm to Pine on 2027-01-10
at south move F2 for Rivera from Elm to Ash on 2027-01-12
at north stay F3 for Ann from Pine to Lodge on 2027-01-14 through 2027-01-25
at north move F4 for Okafor from Elm to Fen on 2027-01-10
at south move F5 for Okafor from Elm to Mill on 2027-01-10
settle
#> Settled after 3 rounds.

holds on 2027-01-15
#> Holds on 2027-01-15
#>   north, south: 3 holds
#>     Ann at Elm: concurrent orders F1, F2 lead different ways from Elm
#>     Ben at Elm: concurrent orders F1, F2 lead different ways from Elm
#>     Dee at Elm: concurrent orders F4, F5 lead different ways from Elm

at north rule R1 for Rivera from Elm to Pine on 2027-01-15
holds on 2027-01-15
#> Holds on 2027-01-15
#>   north: 1 hold
#>     Dee at Elm: concurrent orders F4, F5 lead different ways from Elm
#>   south: 3 holds
#>     Ann at Elm: concurrent orders F1, F2 lead different ways from Elm
#>     Ben at Elm: concurrent orders F1, F2 lead different ways from Elm
#>     Dee at Elm: concurrent orders F4, F5 lead different ways from Elm

settle
#> Settled after 3 rounds.

sort Ann at Elm on 2027-01-15
#> Letter for Ann at Elm, sorted on 2027-01-15
#>   north, south: DELIVER to Lodge
#>     From Elm:
#>       F1 (the Rivera household moves to Pine on 2027-01-10): conflicts with F2
#>       F2 (the Rivera household moves to Ash on 2027-01-12): conflicts with F1
#>     Ruling R1 (the Rivera household, Elm to Pine from 2027-01-15): followed
#>     From Pine:
#>       F3 (Ann stays at Lodge from 2027-01-14 through 2027-01-25): followed
#>     From Lodge: no orders

sort Ben at Elm on 2027-01-15
#> Letter for Ben at Elm, sorted on 2027-01-15
#>   north, south: DELIVER to Pine
#>     From Elm:
#>       F1 (the Rivera household moves to Pine on 2027-01-10): conflicts with F2
#>       F2 (the Rivera household moves to Ash on 2027-01-12): conflicts with F1
#>     Ruling R1 (the Rivera household, Elm to Pine from 2027-01-15): followed
#>     From Pine: no orders

sort Dee at Elm on 2027-01-15
#> Letter for Dee at Elm, sorted on 2027-01-15
#>   north, south: HOLD for a supervisor: concurrent orders F4, F5 lead different ways from Elm
#>     From Elm:
#>       F4 (the Okafor household moves to Fen on 2027-01-10): conflicts with F5
#>       F5 (the Okafor household moves to Mill on 2027-01-10): conflicts with F4

at south cancel F1
at south sort Ben at Elm on 2027-01-15
#> Letter for Ben at Elm, sorted on 2027-01-15
#>   south: DELIVER to Ash
#>     From Elm:
#>       F1 (the Rivera household moves to Pine on 2027-01-10): cancelled
#>       F2 (the Rivera household moves to Ash on 2027-01-12): followed
#>     From Ash: no orders

#> Network: 6 rounds, 24 packets sent, 0 lost, 0 duplicated, 0 crashes.
