stations north south
household Rivera Ann Ben
at north move F1 for Rivera from Elm to Pine on 2027-01-10
at south move F2 for Rivera from Elm to Ash on 2027-01-12
at north move F3 for Ann from Elm to Oak on 2027-01-01
at south move F4 for Ann from Oak to Elm on 2027-01-05
settle
#> Settled after 3 rounds.

at south stay F5 for Ann from Elm to Oak on 2027-01-02 through 2027-01-15
at north rule R1 for Rivera from Elm to Pine on 2027-01-15
settle
#> Settled after 3 rounds.

sort Ann at Elm on 2027-01-15
#> Letter for Ann at Elm, sorted on 2027-01-15
#>   north, south: HOLD for a supervisor: concurrent orders F1, F2 lead different ways from Elm
#>     From Elm:
#>       F3 (Ann moves to Oak on 2027-01-01): ended by the return home from Oak on 2027-01-05 (F4)
#>       F5 (Ann stays at Oak from 2027-01-02 through 2027-01-15): ended by the return home from Oak on 2027-01-05 (F4)
#>       F1 (the Rivera household moves to Pine on 2027-01-10): conflicts with F2
#>       F2 (the Rivera household moves to Ash on 2027-01-12): conflicts with F1
#>     Ruling R1 (the Rivera household, Elm to Pine from 2027-01-15): made without F5

holds on 2027-01-15
#> Holds on 2027-01-15
#>   north, south: 2 holds
#>     Ann at Elm: concurrent orders F1, F2 lead different ways from Elm
#>     Ann at Oak: concurrent orders F1, F2 lead different ways from Elm

holds on 2027-01-16
#> Holds on 2027-01-16
#>   north, south: no holds

#> Network: 6 rounds, 24 packets sent, 0 lost, 0 duplicated, 0 crashes.
