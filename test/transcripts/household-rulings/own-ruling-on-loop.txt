stations north
household Rivera Ann Ben
at north move F1 for Rivera from Elm to Oak on 2027-01-10
at north move F2 for Rivera from Oak to Elm on 2027-01-10
at north rule R1 for Rivera from Elm to Oak on 2027-01-15 through 2027-01-20
at north rule R2 for Ann from Oak to Elm on 2027-01-15
sort Ben at Elm on 2027-01-20
#> Letter for Ben at Elm, sorted on 2027-01-20
#>   north: DELIVER to Oak
#>     From Elm:
#>       F1 (the Rivera household moves to Oak on 2027-01-10): followed
#>     From Oak:
#>       F2 (the Rivera household moves to Elm on 2027-01-10): followed
#>     Ruling R1 (the Rivera household, Elm to Oak from 2027-01-15 through 2027-01-20): followed

sort Ann at Elm on 2027-01-20
#> Letter for Ann at Elm, sorted on 2027-01-20
#>   north: DELIVER to Elm
#>     From Elm:
#>       F1 (the Rivera household moves to Oak on 2027-01-10): followed
#>     From Oak:
#>       F2 (the Rivera household moves to Elm on 2027-01-10): followed
#>     Ruling R1 (the Rivera household, Elm to Oak from 2027-01-15 through 2027-01-20): overridden by Ann's own ruling
#>     Ruling R2 (Oak to Elm from 2027-01-15): followed

holds on 2027-01-20
#> Holds on 2027-01-20
#>   north: no holds

holds on 2027-01-21
#> Holds on 2027-01-21
#>   north: 2 holds
#>     Ben at Elm: orders F1, F2 form a loop that dates can't resolve
#>     Ben at Oak: orders F2, F1 form a loop that dates can't resolve

#> Network: 0 rounds, 0 packets sent, 0 lost, 0 duplicated, 0 crashes.
