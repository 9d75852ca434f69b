stations north
household Rivera Ann Ben
at north move F1 for Ann from Elm to Oak on 2027-01-01
at north move F2 for Ann from Pine to Elm on 2027-01-02
at north move F3 for Rivera from Oak to Pine on 2027-01-03
at north sort Ann at Elm on 2027-01-15
#> Letter for Ann at Elm, sorted on 2027-01-15
#>   north: HOLD for a supervisor: orders F1, F3, F2 form a loop that dates can't resolve
#>     From Elm:
#>       F1 (Ann moves to Oak on 2027-01-01): followed
#>     From Oak:
#>       F3 (the Rivera household moves to Pine on 2027-01-03): followed
#>     From Pine:
#>       F2 (Ann moves to Elm on 2027-01-02): followed

at north sort Ann at Oak on 2027-01-15
#> Letter for Ann at Oak, sorted on 2027-01-15
#>   north: HOLD for a supervisor: orders F3, F2, F1 form a loop that dates can't resolve
#>     From Oak:
#>       F3 (the Rivera household moves to Pine on 2027-01-03): followed
#>     From Pine:
#>       F2 (Ann moves to Elm on 2027-01-02): followed
#>     From Elm:
#>       F1 (Ann moves to Oak on 2027-01-01): followed

at north sort Ann at Pine on 2027-01-15
#> Letter for Ann at Pine, sorted on 2027-01-15
#>   north: HOLD for a supervisor: orders F2, F1, F3 form a loop that dates can't resolve
#>     From Pine:
#>       F2 (Ann moves to Elm on 2027-01-02): followed
#>     From Elm:
#>       F1 (Ann moves to Oak on 2027-01-01): followed
#>     From Oak:
#>       F3 (the Rivera household moves to Pine on 2027-01-03): followed

at north sort Ben at Oak on 2027-01-15
#> Letter for Ben at Oak, sorted on 2027-01-15
#>   north: DELIVER to Pine
#>     From Oak:
#>       F3 (the Rivera household moves to Pine on 2027-01-03): followed
#>     From Pine: no orders

#> Network: 0 rounds, 0 packets sent, 0 lost, 0 duplicated, 0 crashes.
