stations north
household Rivera Ann Ben
at north move F1 for Ann from Elm to Oak on 2027-01-01
at north move F2 for Rivera from Elm to Pine on 2027-01-02
at north move F3 for Rivera from Pine to Elm on 2027-01-03
at north move F4 for Ann from Oak to Pine on 2027-01-04
at north sort Ann at Oak on 2027-01-15
#> Letter for Ann at Oak, sorted on 2027-01-15
#>   north: DELIVER to Pine
#>     From Oak:
#>       F4 (Ann moves to Pine on 2027-01-04): followed
#>     From Pine:
#>       F3 (the Rivera household moves to Elm on 2027-01-03): Ann was living elsewhere

at north sort Ann at Pine on 2027-01-15
#> Letter for Ann at Pine, sorted on 2027-01-15
#>   north: DELIVER to Pine
#>     From Pine:
#>       F3 (the Rivera household moves to Elm on 2027-01-03): Ann was living elsewhere

#> Network: 0 rounds, 0 packets sent, 0 lost, 0 duplicated, 0 crashes.
