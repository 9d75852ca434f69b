stations north south
household Rivera Ann Ben
at north move F1 for Ann from Elm to Flat on 2027-01-01
at north stay F2 for Rivera from Elm to Flat on 2027-03-01 through 2027-03-20
at north move F3 for Rivera from Flat to Elm on 2027-03-10
at south move F4 for Rivera from Flat to Oak on 2027-03-10
settle
#> Settled after 3 rounds.

sort Ann at Flat on 2027-04-01
#> Letter for Ann at Flat, sorted on 2027-04-01
#>   north, south: HOLD for a supervisor: concurrent orders F3, F4 lead different ways from Flat
#>     From Flat:
#>       F3 (the Rivera household moves to Elm on 2027-03-10): conflicts with F4
#>       F4 (the Rivera household moves to Oak on 2027-03-10): conflicts with F3

at north cancel F4
at north sort Ann at Flat on 2027-04-01
#> Letter for Ann at Flat, sorted on 2027-04-01
#>   north: DELIVER to Flat
#>     From Flat:
#>       F3 (the Rivera household moves to Elm on 2027-03-10): the household was only visiting
#>       F4 (the Rivera household moves to Oak on 2027-03-10): cancelled

#> Network: 3 rounds, 14 packets sent, 0 lost, 0 duplicated, 0 crashes.
