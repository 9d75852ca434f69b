stations north south
household Rivera Ann Ben
offline north
at south cancel F1
at north move F1 for Ann from Elm to Pine on 2027-01-10
run 5
sort Ann at Elm on 2027-02-01
#> Letter for Ann at Elm, sorted on 2027-02-01
#>   north: DELIVER to Pine
#>     From Elm:
#>       F1 (Ann moves to Pine on 2027-01-10): followed
#>     From Pine: no orders
#>   south: DELIVER to Elm
#>     From Elm: no orders

online north
settle
#> Settled after 3 rounds.

sort Ann at Elm on 2027-02-01
#> Letter for Ann at Elm, sorted on 2027-02-01
#>   north, south: DELIVER to Elm
#>     From Elm:
#>       F1 (Ann moves to Pine on 2027-01-10): cancelled

#> Network: 8 rounds, 15 packets sent, 5 lost, 0 duplicated, 0 crashes.
