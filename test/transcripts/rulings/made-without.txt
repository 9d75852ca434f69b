stations north south
household Rivera Ann Ben
at north move F1 for Ann from Elm to Pine on 2027-01-10
at south move F2 for Ann from Elm to Ash on 2027-01-12
at north rule R1 for Ann from Elm to Oak on 2027-01-10
at north sort Ann at Elm on 2027-01-15
#> Letter for Ann at Elm, sorted on 2027-01-15
#>   north: DELIVER to Pine
#>     From Elm:
#>       F1 (Ann moves to Pine on 2027-01-10): followed
#>     From Pine: no orders

settle
#> Settled after 3 rounds.

sort Ann at Elm on 2027-01-15
#> Letter for Ann at Elm, sorted on 2027-01-15
#>   north, south: HOLD for a supervisor: concurrent orders F1, F2 lead different ways from Elm
#>     From Elm:
#>       F1 (Ann moves to Pine on 2027-01-10): conflicts with F2
#>       F2 (Ann moves to Ash on 2027-01-12): conflicts with F1
#>     Ruling R1 (Elm to Oak from 2027-01-10): made without F2

at north rule R2 for Ann from Elm to Pine on 2027-01-15
at north stay F3 for Ann from Elm to Lodge on 2027-01-20 through 2027-01-22
at south stay F4 for Ann from Elm to Hotel on 2027-01-20 through 2027-01-22
settle
#> Settled after 3 rounds.

sort Ann at Elm on 2027-01-19
#> Letter for Ann at Elm, sorted on 2027-01-19
#>   north, south: DELIVER to Pine
#>     From Elm:
#>       F1 (Ann moves to Pine on 2027-01-10): conflicts with F2
#>       F2 (Ann moves to Ash on 2027-01-12): conflicts with F1
#>       F3 (Ann stays at Lodge from 2027-01-20 through 2027-01-22): not started yet
#>       F4 (Ann stays at Hotel from 2027-01-20 through 2027-01-22): not started yet
#>     Ruling R1 (Elm to Oak from 2027-01-10): replaced by R2
#>     Ruling R2 (Elm to Pine from 2027-01-15): followed
#>     From Pine: no orders

sort Ann at Elm on 2027-01-20
#> Letter for Ann at Elm, sorted on 2027-01-20
#>   north, south: HOLD for a supervisor: concurrent orders F3, F4 lead different ways from Elm
#>     From Elm:
#>       F1 (Ann moves to Pine on 2027-01-10): replaced by F3
#>       F2 (Ann moves to Ash on 2027-01-12): replaced by F3
#>       F3 (Ann stays at Lodge from 2027-01-20 through 2027-01-22): conflicts with F4
#>       F4 (Ann stays at Hotel from 2027-01-20 through 2027-01-22): conflicts with F3
#>     Ruling R1 (Elm to Oak from 2027-01-10): replaced by R2
#>     Ruling R2 (Elm to Pine from 2027-01-15): made without F3, F4

holds on 2027-01-23
#> Holds on 2027-01-23
#>   north, south: no holds

#> Network: 6 rounds, 24 packets sent, 0 lost, 0 duplicated, 0 crashes.
