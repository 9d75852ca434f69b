stations north south
household Rivera Ann Ben
at north move F1 for Rivera from Elm to Pine on 2027-01-10
at south move F2 for Rivera from Elm to Ash on 2027-01-12
settle
#> Settled after 3 rounds.

at south rule R1 for Rivera from Elm to Ash on 2027-01-15
at north rule R2 for Rivera from Elm to Pine on 2027-01-15
settle
#> Settled after 3 rounds.

sort Ben at Elm on 2027-01-15
#> Letter for Ben at Elm, sorted on 2027-01-15
#>   north, south: HOLD for a supervisor: concurrent rulings R2, R1 lead different ways
#>     From Elm:
#>       F1 (the Rivera household moves to Pine on 2027-01-10): conflicts with F2
#>       F2 (the Rivera household moves to Ash on 2027-01-12): conflicts with F1
#>     Ruling R2 (the Rivera household, Elm to Pine from 2027-01-15): conflicts with R1
#>     Ruling R1 (the Rivera household, Elm to Ash from 2027-01-15): conflicts with R2

at north rule R3 for Ann from Elm to Pine on 2027-01-15
settle
#> Settled after 3 rounds.

sort Ann at Elm on 2027-01-15
#> Letter for Ann at Elm, sorted on 2027-01-15
#>   north, south: DELIVER to Pine
#>     From Elm:
#>       F1 (the Rivera household moves to Pine on 2027-01-10): conflicts with F2
#>       F2 (the Rivera household moves to Ash on 2027-01-12): conflicts with F1
#>     Ruling R2 (the Rivera household, Elm to Pine from 2027-01-15): overridden by Ann's own ruling
#>     Ruling R3 (Elm to Pine from 2027-01-15): followed
#>     Ruling R1 (the Rivera household, Elm to Ash from 2027-01-15): overridden by Ann's own ruling
#>     From Pine: no orders

holds on 2027-01-15
#> Holds on 2027-01-15
#>   north, south: 1 hold
#>     Ben at Elm: concurrent rulings R2, R1 lead different ways

at south rule R4 for Rivera from Elm to Pine on 2027-01-15
settle
#> Settled after 3 rounds.

sort Ben at Elm on 2027-01-15
#> Letter for Ben at Elm, sorted on 2027-01-15
#>   north, south: DELIVER to Pine
#>     From Elm:
#>       F1 (the Rivera household moves to Pine on 2027-01-10): conflicts with F2
#>       F2 (the Rivera household moves to Ash on 2027-01-12): conflicts with F1
#>     Ruling R2 (the Rivera household, Elm to Pine from 2027-01-15): replaced by R4
#>     Ruling R1 (the Rivera household, Elm to Ash from 2027-01-15): replaced by R4
#>     Ruling R4 (the Rivera household, Elm to Pine from 2027-01-15): followed
#>     From Pine: no orders

holds on 2027-01-15
#> Holds on 2027-01-15
#>   north, south: no holds

#> Network: 12 rounds, 36 packets sent, 0 lost, 0 duplicated, 0 crashes.
