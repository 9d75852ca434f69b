stations north south
household Rivera Ann Ben
at north move F1 for Rivera from Elm to Pine on 2027-01-10
at south move F2 for Rivera from Elm to Ash on 2027-01-12
settle
#> Settled after 3 rounds.

at north rule R1 for Ann from Elm to Ash on 2027-01-15 through 2027-01-20
at north rule R2 for Rivera from Elm to Pine on 2027-01-16
at north rule R3 for Ben from Elm to Oak on 2027-01-21
settle
#> Settled after 3 rounds.

sort Ann at Elm on 2027-01-15
#> Letter for Ann at Elm, sorted on 2027-01-15
#>   north, south: DELIVER to Ash
#>     From Elm:
#>       F1 (the Rivera household moves to Pine on 2027-01-10): conflicts with F2
#>       F2 (the Rivera household moves to Ash on 2027-01-12): conflicts with F1
#>     Ruling R1 (Elm to Ash from 2027-01-15 through 2027-01-20): followed
#>     Ruling R2 (the Rivera household, Elm to Pine from 2027-01-16): not started yet
#>     From Ash: no orders

sort Ann at Elm on 2027-01-20
#> Letter for Ann at Elm, sorted on 2027-01-20
#>   north, south: DELIVER to Ash
#>     From Elm:
#>       F1 (the Rivera household moves to Pine on 2027-01-10): conflicts with F2
#>       F2 (the Rivera household moves to Ash on 2027-01-12): conflicts with F1
#>     Ruling R1 (Elm to Ash from 2027-01-15 through 2027-01-20): followed
#>     Ruling R2 (the Rivera household, Elm to Pine from 2027-01-16): overridden by Ann's own ruling
#>     From Ash: no orders

sort Ben at Elm on 2027-01-20
#> Letter for Ben at Elm, sorted on 2027-01-20
#>   north, south: DELIVER to Pine
#>     From Elm:
#>       F1 (the Rivera household moves to Pine on 2027-01-10): conflicts with F2
#>       F2 (the Rivera household moves to Ash on 2027-01-12): conflicts with F1
#>     Ruling R2 (the Rivera household, Elm to Pine from 2027-01-16): followed
#>     Ruling R3 (Elm to Oak from 2027-01-21): not started yet
#>     From Pine: no orders

sort Ann at Elm on 2027-01-21
#> Letter for Ann at Elm, sorted on 2027-01-21
#>   north, south: DELIVER to Pine
#>     From Elm:
#>       F1 (the Rivera household moves to Pine on 2027-01-10): conflicts with F2
#>       F2 (the Rivera household moves to Ash on 2027-01-12): conflicts with F1
#>     Ruling R1 (Elm to Ash from 2027-01-15 through 2027-01-20): over
#>     Ruling R2 (the Rivera household, Elm to Pine from 2027-01-16): followed
#>     From Pine: no orders

sort Ben at Elm on 2027-01-21
#> Letter for Ben at Elm, sorted on 2027-01-21
#>   north, south: DELIVER to Oak
#>     From Elm:
#>       F1 (the Rivera household moves to Pine on 2027-01-10): conflicts with F2
#>       F2 (the Rivera household moves to Ash on 2027-01-12): conflicts with F1
#>     Ruling R2 (the Rivera household, Elm to Pine from 2027-01-16): overridden by Ben's own ruling
#>     Ruling R3 (Elm to Oak from 2027-01-21): followed
#>     From Oak: no orders

#> Network: 6 rounds, 22 packets sent, 0 lost, 0 duplicated, 0 crashes.
