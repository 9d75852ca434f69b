stations north
household Rivera Ann Ben
at north move F1 for Ann from Elm to Oak on 2027-01-01
at north move F2 for Ann from Pine to Elm on 2027-01-02
at north move F3 for Rivera from Oak to Pine on 2027-01-03
holds on 2027-01-15
#> Holds on 2027-01-15
#>   north: 3 holds
#>     Ann at Elm: orders F1, F3, F2 form a loop that dates can't resolve
#>     Ann at Oak: orders F3, F2, F1 form a loop that dates can't resolve
#>     Ann at Pine: orders F2, F1, F3 form a loop that dates can't resolve

at north rule R1 for Ann from Elm to Oak on 2027-01-15
sort Ann at Pine on 2027-01-15
#> Letter for Ann at Pine, sorted on 2027-01-15
#>   north: DELIVER to Oak
#>     From Pine:
#>       F2 (Ann moves to Elm on 2027-01-02): followed
#>     From Elm:
#>       F1 (Ann moves to Oak on 2027-01-01): followed
#>     From Oak:
#>       F3 (the Rivera household moves to Pine on 2027-01-03): followed
#>     Ruling R1 (Elm to Oak from 2027-01-15): followed

sort Ann at Oak on 2027-01-15
#> Letter for Ann at Oak, sorted on 2027-01-15
#>   north: DELIVER to Oak
#>     From Oak:
#>       F3 (the Rivera household moves to Pine on 2027-01-03): followed
#>     From Pine:
#>       F2 (Ann moves to Elm on 2027-01-02): followed
#>     From Elm:
#>       F1 (Ann moves to Oak on 2027-01-01): followed
#>     Ruling R1 (Elm to Oak from 2027-01-15): followed

sort Ben at Oak on 2027-01-15
#> Letter for Ben at Oak, sorted on 2027-01-15
#>   north: DELIVER to Pine
#>     From Oak:
#>       F3 (the Rivera household moves to Pine on 2027-01-03): followed
#>     From Pine: no orders

at north holds on 2027-01-15
#> Holds on 2027-01-15
#>   north: no holds

#> Network: 0 rounds, 0 packets sent, 0 lost, 0 duplicated, 0 crashes.
