stations north south
household Rivera Ann Ben
at north move F1 for Rivera from Elm to Pine on 2027-01-10
at south move F2 for Rivera from Elm to Ash on 2027-01-12
at north rule R1 for Rivera from Elm to Pine on 2027-01-15
at north rule R2 for Ann from Elm to Oak on 2027-01-15
settle
#> Settled after 3 rounds.

sort Ben at Elm on 2027-01-15
#> Letter for Ben at Elm, sorted on 2027-01-15
#>   north, south: HOLD for a supervisor: concurrent orders F1, F2 lead different ways from Elm
#>     From Elm:
#>       F1 (the Rivera household moves to Pine on 2027-01-10): conflicts with F2
#>       F2 (the Rivera household moves to Ash on 2027-01-12): conflicts with F1
#>     Ruling R1 (the Rivera household, Elm to Pine from 2027-01-15): made without F2

crash south
at south rule R3 for Rivera from Elm to Ash on 2027-01-15
#> Refused: south is down, and can't accept ruling R3.

restart south
at north rule R4 for Rivera from Elm to Pine on 2027-01-15
settle
#> Settled after 3 rounds.

sort Ann at Elm on 2027-01-15
#> Letter for Ann at Elm, sorted on 2027-01-15
#>   north, south: HOLD for a supervisor: concurrent orders F1, F2 lead different ways from Elm
#>     From Elm:
#>       F1 (the Rivera household moves to Pine on 2027-01-10): conflicts with F2
#>       F2 (the Rivera household moves to Ash on 2027-01-12): conflicts with F1
#>     Ruling R1 (the Rivera household, Elm to Pine from 2027-01-15): overridden by Ann's own ruling
#>     Ruling R2 (Elm to Oak from 2027-01-15): made without F2
#>     Ruling R4 (the Rivera household, Elm to Pine from 2027-01-15): overridden by Ann's own ruling

holds on 2027-01-15
#> Holds on 2027-01-15
#>   north, south: 1 hold
#>     Ann at Elm: concurrent orders F1, F2 lead different ways from Elm

at south cancel R2
at south sort Ann at Elm on 2027-01-15
#> Letter for Ann at Elm, sorted on 2027-01-15
#>   south: DELIVER to Pine
#>     From Elm:
#>       F1 (the Rivera household moves to Pine on 2027-01-10): conflicts with F2
#>       F2 (the Rivera household moves to Ash on 2027-01-12): conflicts with F1
#>     Ruling R1 (the Rivera household, Elm to Pine from 2027-01-15): replaced by R4
#>     Ruling R2 (Elm to Oak from 2027-01-15): cancelled
#>     Ruling R4 (the Rivera household, Elm to Pine from 2027-01-15): followed
#>     From Pine: no orders

#> Network: 6 rounds, 22 packets sent, 0 lost, 0 duplicated, 1 crash.
