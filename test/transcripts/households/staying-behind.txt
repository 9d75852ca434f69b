stations north south
household Rivera Ann Ben
at north move F1 for Rivera from Elm to Pine on 2027-01-10
at north move F2 for Ann from Elm to Elm on 2027-01-10
at north sort Ann at Elm on 2027-02-01
#> Letter for Ann at Elm, sorted on 2027-02-01
#>   north: DELIVER to Elm
#>     From Elm:
#>       F1 (the Rivera household moves to Pine on 2027-01-10): overridden by Ann's own order
#>       F2 (Ann remains here from 2027-01-10): followed

at north sort Ben at Elm on 2027-02-01
#> Letter for Ben at Elm, sorted on 2027-02-01
#>   north: DELIVER to Pine
#>     From Elm:
#>       F1 (the Rivera household moves to Pine on 2027-01-10): followed
#>     From Pine: no orders

at north cancel F2
at north sort Ann at Elm on 2027-02-01
#> Letter for Ann at Elm, sorted on 2027-02-01
#>   north: DELIVER to Pine
#>     From Elm:
#>       F1 (the Rivera household moves to Pine on 2027-01-10): followed
#>       F2 (Ann remains here from 2027-01-10): cancelled
#>     From Pine: no orders

#> Network: 0 rounds, 0 packets sent, 0 lost, 0 duplicated, 0 crashes.
