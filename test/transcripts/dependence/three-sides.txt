stations north south east
household Rivera Ann Ben
at north move F1 for Rivera from Elm to Pine on 2027-01-01
at north move F2 for Ann from Pine to Dorm on 2027-02-01
at south move F3 for Ann from Pine to Elm on 2027-02-01
at east move F4 for Ann from Pine to Flat on 2027-02-01
at north move F5 for Rivera from Pine to Elm on 2027-03-01
at north move F6 for Rivera from Elm to Oak on 2027-04-01
settle
#> Settled after 6 rounds.

holds on 2027-05-01
#> Holds on 2027-05-01
#>   north, south, east: 2 holds
#>     Ann at Elm: concurrent orders F2, F3, F4 lead different ways from Pine
#>     Ann at Pine: concurrent orders F2, F3, F4 lead different ways from Pine

at north rule R1 for Ann from Pine to Flat on 2027-05-01
at north holds on 2027-05-01
#> Holds on 2027-05-01
#>   north: no holds

#> Network: 6 rounds, 42 packets sent, 0 lost, 0 duplicated, 0 crashes.
