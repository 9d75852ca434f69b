stations north south
household Rivera Ann Ben
at north move F1 for Ann from Elm to Pine on 2027-01-10
at south move F2 for Ann from Elm to Ash on 2027-01-12
settle
#> Settled after 3 rounds.

at south rule R2 for Ann from Elm to Ash on 2027-01-15
at north rule R1 for Ann from Elm to Pine on 2027-01-15
settle
#> Settled after 3 rounds.

sort Ann at Elm on 2027-01-16
#> Letter for Ann at Elm, sorted on 2027-01-16
#>   north, south: HOLD for a supervisor: concurrent rulings R1, R2 lead different ways
#>     From Elm:
#>       F1 (Ann moves to Pine on 2027-01-10): conflicts with F2
#>       F2 (Ann moves to Ash on 2027-01-12): conflicts with F1
#>     Ruling R1 (Elm to Pine from 2027-01-15): conflicts with R2
#>     Ruling R2 (Elm to Ash from 2027-01-15): conflicts with R1

holds on 2027-01-16
#> Holds on 2027-01-16
#>   north, south: 1 hold
#>     Ann at Elm: concurrent rulings R1, R2 lead different ways

at north rule R3 for Ann from Elm to Pine on 2027-01-14
at south rule R4 for Ann from Elm to Pine on 2027-01-16
settle
#> Settled after 3 rounds.

sort Ann at Elm on 2027-01-16
#> Letter for Ann at Elm, sorted on 2027-01-16
#>   north, south: DELIVER to Pine
#>     From Elm:
#>       F1 (Ann moves to Pine on 2027-01-10): conflicts with F2
#>       F2 (Ann moves to Ash on 2027-01-12): conflicts with F1
#>     Ruling R3 (Elm to Pine from 2027-01-14): followed
#>     Ruling R1 (Elm to Pine from 2027-01-15): replaced by R3
#>     Ruling R2 (Elm to Ash from 2027-01-15): replaced by R3
#>     Ruling R4 (Elm to Pine from 2027-01-16): agrees with R3
#>     From Pine: no orders

holds on 2027-01-16
#> Holds on 2027-01-16
#>   north, south: no holds

#> Network: 9 rounds, 30 packets sent, 0 lost, 0 duplicated, 0 crashes.
