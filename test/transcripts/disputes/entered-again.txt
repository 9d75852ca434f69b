stations north south
household Rivera Ann Ben
at north move F1 for Ann from Elm to Pine on 2027-01-10
at south move F2 for Ann from Elm to Ash on 2027-01-12
settle
#> Settled after 3 rounds.

at north move F3 for Ann from Elm to Pine on 2027-01-10
at north sort Ann at Elm on 2027-01-11
#> Letter for Ann at Elm, sorted on 2027-01-11
#>   north: DELIVER to Pine
#>     From Elm:
#>       F1 (Ann moves to Pine on 2027-01-10): replaced by F3
#>       F3 (Ann moves to Pine on 2027-01-10): followed
#>       F2 (Ann moves to Ash on 2027-01-12): not started yet
#>     From Pine: no orders

at north sort Ann at Elm on 2027-01-15
#> Letter for Ann at Elm, sorted on 2027-01-15
#>   north: HOLD for a supervisor: concurrent orders F1, F2 lead different ways from Elm
#>     From Elm:
#>       F1 (Ann moves to Pine on 2027-01-10): conflicts with F2
#>       F3 (Ann moves to Pine on 2027-01-10): waits until the dispute between F1, F2 is settled
#>       F2 (Ann moves to Ash on 2027-01-12): conflicts with F1

at north cancel F2
at north sort Ann at Elm on 2027-01-15
#> Letter for Ann at Elm, sorted on 2027-01-15
#>   north: DELIVER to Pine
#>     From Elm:
#>       F1 (Ann moves to Pine on 2027-01-10): replaced by F3
#>       F3 (Ann moves to Pine on 2027-01-10): followed
#>       F2 (Ann moves to Ash on 2027-01-12): cancelled
#>     From Pine: no orders

#> Network: 3 rounds, 10 packets sent, 0 lost, 0 duplicated, 0 crashes.
