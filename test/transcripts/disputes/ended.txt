stations north south
household Rivera Ann Ben
at north move F1 for Ann from Elm to Pine on 2027-01-10
at south move F2 for Ann from Elm to Ash on 2027-01-12
at north move F3 for Ben from Elm to Pine on 2027-01-10
at south move F4 for Ben from Elm to Ash on 2027-01-12
settle
#> Settled after 3 rounds.

at north move F5 for Ann from Elm to Ash on 2027-01-10
at north move F6 for Ben from Elm to Pine on 2027-01-13
at north sort Ann at Elm on 2027-01-15
#> Letter for Ann at Elm, sorted on 2027-01-15
#>   north: DELIVER to Ash
#>     From Elm:
#>       F1 (Ann moves to Pine on 2027-01-10): replaced by F5
#>       F5 (Ann moves to Ash on 2027-01-10): replaced by F2
#>       F2 (Ann moves to Ash on 2027-01-12): followed
#>     From Ash: no orders

at north sort Ben at Elm on 2027-01-15
#> Letter for Ben at Elm, sorted on 2027-01-15
#>   north: DELIVER to Pine
#>     From Elm:
#>       F3 (Ben moves to Pine on 2027-01-10): replaced by F6
#>       F4 (Ben moves to Ash on 2027-01-12): replaced by F6
#>       F6 (Ben moves to Pine on 2027-01-13): followed
#>     From Pine: no orders

#> Network: 3 rounds, 14 packets sent, 0 lost, 0 duplicated, 0 crashes.
